// Splits each bill among the family's phones, to show how much of the rise is each person's.
import ./bill { Charge, sum_of, whole_account }
import ./money { Cents }

// One person's part of last month's bill, and of this month's.
pub data Share { phone: Text, before: Cents, after: Cents }

pub fn Share.rise(self) -> Cents { @after - @before }

// The largest rise is first. Ties are in the order of this month's bill, and then last month's.
pub fn shares_of(earlier: [Charge], later: [Charge]) -> List<Share> {
  var shares = Map<Text, Share>()
  for phone, part in split(later) { shares[phone] = Share { phone, before: 0, after: part } }
  for phone, part in split(earlier) {
    shares.get_or_insert(phone, Share { phone, before: 0, after: 0 }).before = part
  }

  shares.values().sorted_by(share => -share.rise())
}

pub fn has_several_phones(charges: [Charge]) -> Bool { split(charges).size >= 2 }

// The account's charges on a bill that has no phone to share them.
pub fn unshared(charges: [Charge]) -> Cents {
  if charges.any(it => it.payer() != whole_account) { 0 } else { sum_of(charges) }
}

// Each phone's part of one bill, in that bill's order.
fn split(charges: [Charge]) -> Map<Text, Cents> {
  var parts = Map<Text, Cents>(), account = 0
  for charge in charges {
    if charge.payer() == whole_account {
      account += charge.amount
    } else {
      parts.get_or_insert(charge.payer(), 0) += charge.amount
    }
  }

  // The odd cents go by number, so that a bill's order changes nobody's part.
  phones = parts.keys().sorted()
  for place, phone in phones { parts[phone] += even_share(account, place, phones.size) }
  parts
}

// The first places take the cents that won't divide, of a credit as of a charge.
fn even_share(amount: Cents, place: Int, places: Int) -> Cents {
  size = amount.abs() / places + if place < amount.abs() % places { 1 } else { 0 }
  if amount < 0 { -size } else { size }
}
