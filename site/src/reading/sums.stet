// Finds the lines that only repeat a sum, such as "Dana Reyes $62.00", wherever they are on a bill.
import ../bill { Charge, sum_of, whole_account }
import ../money { Cents }

// A bill is read again at each keystroke, so this can't try every set of its lines.
const most_picks = 1000

// The suspects are the positions of the charges that have unfamiliar words. This returns those that
// are sums, or none if no way was found to match the total.
pub fn find_sums(
  charges: [Charge],
  suspects: [Int],
  total: Cents,
  owners: Map<Text, Text>,
) -> List<Int>? {
  claim if sum_of(charges) == total { result is some([]) }
  claim if result is some(sums) { sum_without(charges, sums, charges.size) == total }
  claim if result is some(sums) {
    every at in sums {
      suspects.has(at) and repeats_a_sum(charges[at].amount, without(charges, sums), total)
    }
  }

  if sum_of(charges) == total { return [] }
  named = suspects.filter(at => owners.any((_, it) => it.equals_no_case_ascii(charges[at].label)))
  var tries: List<List<Int>> = [likeliest_first(charges, suspects, named)]
  var done = 0, picks = 0
  while done < tries.size and picks < most_picks {
    invariant every left in tries {
      every at in left { suspects.has(at) }
    }

    left = copy tries[done]
    picked = pick(charges, left, total)
    (done, picks) = (done + 1, picks + picked.size)
    if are_the_sums(charges, picked, named, total) { return picked }

    // Any of them may be a real charge that happens to equal a sum.
    for _, spared in Map.of(picked, at => ((charges[at].phone, charges[at].amount), at)) {
      fewer = left.filter(at => at != spared)
      if not tries.has(fewer) { tries.push(fewer) }
    }
  }

  none
}

// What the first `count` charges come to, apart from those at the picked positions.
pub spec fn sum_without(charges: [Charge], picked: [Int], count: Int) -> Int {
  require 0 <= count <= charges.size

  range_list(0, count).sum(at => if picked.has(at) { 0 } else { charges[at].amount })
}

// It's nothing, what one phone's charges come to, or the total with or without an unpaid balance.
spec fn repeats_a_sum(amount: Cents, rest: [Charge], total: Cents) -> Bool {
  amount == 0
    or amount == total
    or amount == total - rest.filter(it => it.kind == :balance).sum(it => it.amount)
    or any phone: Text { phone != whole_account and amount == sum_on(phone, rest) }
}

spec fn sum_on(phone: Str, charges: [Charge]) -> Int {
  charges.sum(charge => if charge.phone == phone { charge.amount } else { 0 })
}

// A line is likelier to be a sum if it has an owner's name, is above all the phones, has a label
// that no other shares, is large, or is at the end of a phone's lines.
fn likeliest_first(charges: [Charge], suspects: [Int], named: [Int]) -> List<Int> {
  claim every at in result { suspects.has(at) }

  var copies = Map<Text, Int>()
  for charge in charges { copies.get_or_insert(charge.label, 0) += 1 }
  suspects.sorted_by(at => {
    charge = charges[at]
    (is_unnamed, is_on_a_phone) = (not named.has(at), charge.phone != whole_account)
    has_more_below = charges.get(at + 1)?.phone == charge.phone
    (is_unnamed, is_on_a_phone, copies[charge.label], -charge.amount.abs(), has_more_below, -at)
  })
}

// One person's sum may be among another's charges, whose own sum only shows once it's taken out.
fn pick(charges: [Charge], take suspects: List<Int>, total: Cents) -> List<Int> {
  claim every at in result { (old suspects).has(at) }

  wholes = whole_sums(charges, total)
  var sums = phone_sums(charges), excess = sum_of(charges) - total, picked = List<Int>()
  loop {
    fitting = suspects.filter(
      at => (excess != 0 or charges[at].amount == 0) and looks_like_a_sum(charges[at], sums, wholes)
    )

    // A line that's all that its phone has left is the last to go.
    at = fitting.min_by(it => sums.get(charges[it].phone) == charges[it].amount) else return picked
    if edit sums.get(charges[at].phone) is some(sum) { sum -= charges[at].amount }
    excess -= charges[at].amount
    suspects.retain(it => it != at)
    picked.push(at)
  }
}

// A phone's own sum may be among its charges, once or twice.
fn looks_like_a_sum(charge: Charge, sums: Map<Text, Cents>, wholes: [Cents]) -> Bool {
  amount: Cents = charge.amount
  wholes.has(amount) or sums.any((phone, sum) => if phone == charge.phone {
    sum == 2 * amount or sum == 3 * amount
  } else {
    sum == amount
  })
}

// A sum that has an owner's name can't be left in, to make up for a charge that's missing.
fn are_the_sums(charges: [Charge], picked: [Int], named: [Int], total: Cents) -> Bool {
  claim if result { sum_without(charges, picked, charges.size) == total }
  claim if result {
    every at in picked {
      repeats_a_sum(charges[at].amount, without(charges, picked), total)
    }
  }

  rest = without(charges, picked)
  sums = phone_sums(rest).values() + whole_sums(rest, total)
  sum_of(rest) == total
    and picked.all(at => charges[at].amount == 0 or sums.has(charges[at].amount))
    and named.all(at => picked.has(at) or not sums.has(charges[at].amount))
}

fn without(charges: [Charge], picked: [Int]) -> List<Charge> {
  claim if picked.is_empty() { result == charges }
  claim result.sum(it => it.amount) == sum_without(charges, picked, charges.size)

  var rest = List<Charge>()
  for at, charge in charges {
    if not picked.has(at) { rest.push(charge) }
  }

  rest
}

fn phone_sums(charges: [Charge]) -> Map<Text, Cents> {
  claim every phone, sum in result { phone != whole_account and sum == sum_on(phone, charges) }

  var sums = Map<Text, Cents>()
  for done, charge in charges {
    invariant not sums.has(whole_account)
    invariant every phone: Text {
      phone == whole_account or (sums.get(phone) else 0) == sum_on(phone, charges[..done])
    }

    if charge.phone != whole_account { sums.get_or_insert(charge.phone, 0) += charge.amount }
  }

  sums
}

// A bill may add up its charges with or without what's still owed from earlier ones.
fn whole_sums(charges: [Charge], total: Cents) -> List<Cents> {
  [total, total - sum_of(charges.filter(charge => charge.kind == :balance))]
}
