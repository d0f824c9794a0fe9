// A fee that's on both bills makes no difference between them, but may have been charged twice.
import ./bill { Charge }
import ./forecast { Outlook }
import ./pairing { Pair }

// A plan's pieces stay with its change, where their days are checked.
fn is_fee(charge: Charge) -> Bool {
  charge.is_one_time() and charge.amount > 0 and charge.kind is not :balance | :plan
}

pub fn fee_key(charge: Charge) -> Text { "again|{charge.phone}|{charge.name}|{charge.amount}" }

pub data Parted { repeated: List<Outlook> = [], rest: List<Outlook> = [] }

// Sets apart each of a bill's fees that has a partner of its own on the other bill.
pub fn part_repeated_fees(outlooks: [Outlook], other_bill: [Charge]) -> Parted {
  claim result.repeated.sum(it => it.charge.amount) + result.rest.sum(it => it.charge.amount)
    == outlooks.sum(it => it.charge.amount)

  var partners = Map<Text, Int>(), parted = Parted {}
  for fee in other_bill.filter(is_fee) { partners.get_or_insert(fee_key(fee), 0) += 1 }
  for outlook in outlooks {
    if is_fee(outlook.charge)
        and edit partners.get(fee_key(outlook.charge)) is some(left)
        and left > 0 {
      left -= 1
      parted.repeated.push(outlook)
    } else {
      parted.rest.push(outlook)
    }
  }

  parted
}

pub fn is_repeated_fee(pair: Pair) -> Bool {
  pair.both_sides().all(it => is_fee(it.charge) and fee_key(it.charge) == pair.key)
}
