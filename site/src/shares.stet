// Splits each bill among the family's phones, to show how much of the rise is each person's.
import ./bill { Charge, sum_of, whole_account }
import ./money { Cents }

// One person's part of last month's bill, and of this month's.
pub data Share { phone: Text, before: Cents, after: Cents }

pub fn Share.rise(self) -> Cents { @after - @before }

spec fn is_on(charges: [Charge], phone: Str) -> Bool {
  phone != whole_account and charges.any(it => it.payer() == phone)
}

spec fn charged_to(charges: [Charge], payer: Str) -> Int {
  charges.sum(it => if it.payer() == payer { it.amount } else { 0 })
}

// The largest rise is first. Ties are in the order of this month's bill, and then last month's.
pub fn shares_of(earlier: [Charge], later: [Charge]) -> List<Share> {
  // Each phone on either bill is listed once, with its part of each.
  claim every phone: Text {
    result.count(it => it.phone == phone)
      == if is_on(earlier, phone) or is_on(later, phone) { 1 } else { 0 }
  }

  claim every share in result {
    share.before == (split(earlier).get(share.phone) else 0)
      and share.after == (split(later).get(share.phone) else 0)
  }

  claim every at in 1..result.size {
    result[at - 1].after - result[at - 1].before >= result[at].after - result[at].before
  }

  // No cent is left unpaid, or paid twice.
  claim result.sum(it => it.before) + unshared(earlier) == earlier.sum(it => it.amount)
  claim result.sum(it => it.after) + unshared(later) == later.sum(it => it.amount)

  side_by_side(split(earlier), split(later)).values().sorted_by(share => -share.rise())
}

fn side_by_side(before: Map<Text, Cents>, after: Map<Text, Cents>) -> Map<Text, Share> {
  claim every phone: Text { result.has(phone) == (before.has(phone) or after.has(phone)) }
  claim every phone, share in result {
    share == Share { phone, before: before.get(phone) else 0, after: after.get(phone) else 0 }
  }

  claim every phone: Text {
    result.values().count(it => it.phone == phone) == if result.has(phone) { 1 } else { 0 }
  }

  claim result.values().sum(it => it.before) == before.values().sum()
  claim result.values().sum(it => it.after) == after.values().sum()

  var shares = Map<Text, Share>()
  for phone, part in after { shares[phone] = Share { phone, before: 0, after: part } }

  for phone, part in before {
    invariant every other: Text {
      shares.has(other) == (after.has(other) or (before.has(other) and not _rest.has(other)))
    }

    invariant every other, share in shares {
      share == Share {
        phone: other,
        before: if _rest.has(other) { 0 } else { before.get(other) else 0 },
        after: after.get(other) else 0,
      }
    }

    shares.get_or_insert(phone, Share { phone, before: 0, after: 0 }).before = part
  }

  shares
}

pub fn has_several_phones(charges: [Charge]) -> Bool { split(charges).size >= 2 }

// The account's charges on a bill that has no phone to share them.
pub fn unshared(charges: [Charge]) -> Cents {
  claim every charge in charges { charge.payer() == whole_account or result == 0 }

  if charges.any(it => it.payer() != whole_account) { 0 } else { sum_of(charges) }
}

// Each phone's part of one bill, in that bill's order.
fn split(charges: [Charge]) -> Map<Text, Cents> {
  spec shared = charged_to(charges, whole_account)
  claim every phone: Text { result.has(phone) == is_on(charges, phone) }

  // Beyond their own phone's charges, each pays an even share of the account's, and nothing else.
  claim every phone, part in result {
    is_even(part - charged_to(charges, phone), shared, result.size)
  }

  claim result.values().sum() + unshared(charges) == charges.sum(it => it.amount)

  var parts = Map<Text, Cents>(), account = 0
  for done, charge in charges {
    invariant every phone: Text {
      phone == whole_account or (parts.get(phone) else 0) == charged_to(charges[..done], phone)
    }

    invariant parts.values().sum() + account == charges[..done].sum(it => it.amount)

    if charge.payer() == whole_account {
      account += charge.amount
    } else {
      parts.get_or_insert(charge.payer(), 0) += charge.amount
    }
  }

  prove every charge in charges { charge.payer() == whole_account or parts.has(charge.payer()) }
  share_out(account, edit parts)
  parts
}

// The odd cents go by number, so that a bill's order changes nobody's part. A credit's go where a
// charge's would.
fn share_out(amount: Cents, edit parts: Map<Text, Cents>) {
  claim parts.size == old parts.size
  claim every phone: Text { parts.has(phone) == (old parts).has(phone) }
  claim every phone, part in parts { is_even(part - (old parts)[phone], amount, parts.size) }
  claim parts.is_empty() or parts.values().sum() == (old parts).values().sum() + amount

  if parts.is_empty() { return }
  phones = parts.keys().sorted()
  (even, odd) = (amount / phones.size, amount % phones.size)
  cent = if amount < 0 { -1 } else { 1 }
  spec own = parts
  prove is_even(even, amount, phones.size)
    and (odd == 0 or is_even(even + cent, amount, phones.size))

  for place, phone in phones {
    invariant every at in 0..phones.size {
      parts.get(phones[at])
        == own[phones[at]]
          + if at >= place { 0 } else if at < odd.abs() { even + cent } else { even }
    }

    invariant parts.values().sum() == own.values().sum() + even * place + odd.clamp(-place, place)

    parts[phone] += if place < odd.abs() { even + cent } else { even }
  }
}

// A share is less than a cent from the exact one, and is never more than the whole.
spec fn is_even(share: Int, amount: Int, sharers: Int) -> Bool {
  (share * sharers - amount).abs() < sharers and min(0, amount) <= share <= max(0, amount)
}
