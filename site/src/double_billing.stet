// Finds the days on which a phone paid for two plans. It takes the charges of both bills together,
// since a plan is often billed in advance on one bill and credited on the next.
import ./bill { Charge }
import ./days { Day, Span }
import ./money { Cents, share }

// Carriers prorate by slightly different calendars, so a credit may fall this short and still
// match.
const least_percent_credited = 90

pub data Overlap { phone: Text, days: Span }

pub fn is_plan_charge(charge: Charge) -> Bool { charge.kind == :plan and charge.amount > 0 }

pub fn is_plan_credit(charge: Charge) -> Bool { charge.kind == :plan and charge.amount < 0 }

fn is_same_plan(a: Charge, b: Charge) -> Bool { a.phone == b.phone and a.name == b.name }

// A credit matches a plan if it's for the same plan on the same phone, and gives back about as much
// for each day as the plan charged.
pub fn matches(credit: Charge, plan: Charge) -> Bool {
  claim if result {
    credit.amount < 0 and credit.phone == plan.phone and credit.name == plan.name
  }

  claim if result {
    credit.days is some(given)
      and plan.days is some(paid)
      and -credit.amount * (paid.last - paid.first + 1) * 10
        >= plan.amount * (given.last - given.first + 1) * 9
  }

  // A credit that's as large as that is never turned down.
  claim if credit.kind == :plan
      and credit.amount < 0
      and credit.phone == plan.phone
      and credit.name == plan.name {
    result
      == (credit.days is some(given)
        and plan.days is some(paid)
        and -credit.amount * (paid.last - paid.first + 1) * 10
          >= plan.amount * (given.last - given.first + 1) * 9)
  }

  (some(credited), some(billed)) = (credit.days, plan.days) else return false
  if not is_plan_credit(credit) or not is_same_plan(credit, plan) { return false }

  -credit.amount * billed.length() * 100 >= plan.amount * credited.length() * least_percent_credited
}

// The positions of the charges that bill a phone for a plan on a day, and weren't credited for it.
// Where one plan is billed several times over, each credit cancels just the dearest that it
// matches.
fn standing(charges: [Charge], phone: Str, day: Day) -> List<Int> {
  claim every at in result {
    0 <= at < charges.size and bills_a_plan(charges[at], phone, day)
  }

  claim every second in 0..result.size {
    every first in 0..second { result[first] < result[second] }
  }

  claim every at in 0..charges.size {
    if bills_a_plan(charges[at], phone, day) and not is_credited(charges[at], charges, day) {
      result.has(at)
    }
  }

  claim every at in result {
    if is_credited(charges[at], charges, day) { has_a_copy(charges, at, day) }
  }

  var open = List<Int>()
  for at, plan in charges {
    if is_plan_charge(plan) and plan.phone == phone and plan.covers(day) { open.push(at) }
  }

  for done, credit in charges {
    invariant every at in open {
      0 <= at < charges.size and bills_a_plan(charges[at], phone, day)
    }

    invariant every second in 0..open.size {
      every first in 0..second { open[first] < open[second] }
    }

    invariant every at in open {
      if is_credited(charges[at], charges[..done], day) { has_a_copy(charges, at, day) }
    }

    if not is_plan_credit(credit) or not credit.covers(day) { continue }
    matched = open.filter(at => matches(credit, charges[at]))
    dearest = matched.max_by(at => (yearly_price(charges[at]), -at)) else continue
    open.retain(at => at != dearest)
  }

  open
}

spec fn is_credited(plan: Charge, charges: [Charge], day: Day) -> Bool {
  charges.any(credit => credit.covers(day) and matches(credit, plan))
}

spec fn has_a_copy(charges: [Charge], at: Int, day: Day) -> Bool {
  require 0 <= at < charges.size

  any other in 0..charges.size {
    other != at
      and bills_a_plan(charges[other], charges[at].phone, day)
      and charges[other].name == charges[at].name
  }
}

// What a plan would cost for a year. One that has no days matches no credit, and needs no price.
fn yearly_price(plan: Charge) -> Cents {
  days = plan.days else return 0
  share(plan.amount, 365, days.length())
}

fn is_doubled(charges: [Charge], phone: Str, day: Day) -> Bool {
  standing(charges, phone, day).size > 1
}

// Lists each unbroken run of days that a phone was billed for twice.
pub fn overlaps(charges: [Charge]) -> List<Overlap> {
  claim every phone: Text {
    every day: Day { lists(result, phone, day) == is_doubled(charges, phone, day) }
  }

  var found = List<Overlap>()
  phones = phones_with_plans(charges)
  for done, phone in phones {
    invariant every other: Text {
      every day: Day {
        lists(found, other, day) == (phones[..done].has(other) and is_doubled(charges, other, day))
      }
    }

    found.append(doubled_runs(charges, phone).map(run => Overlap { phone, days: run }))
  }

  found
}

// The rule as the family would put it: two plans billed a day, and no credit matches either one.
pub proof fn uncredited_days_are_pointed_out(charges: [Charge], first: Int, second: Int, day: Day) {
  require 0 <= first < second < charges.size

  spec a = charges[first]
  spec b = charges[second]

  require a.kind == :plan and b.kind == :plan and a.amount > 0 and b.amount > 0
  require a.phone == b.phone and a.covers(day) and b.covers(day)
  require not charges.any(
    credit => credit.covers(day) and (matches(credit, a) or matches(credit, b))
  )

  claim lists(overlaps(charges), a.phone, day)
}

// Nobody is sent to complain about a day that only one plan billed.
pub proof fn only_doubled_days_are_pointed_out(charges: [Charge], found: Overlap, day: Day) {
  require overlaps(charges).has(found) and found.days.has(day)
  claim any second in 0..charges.size {
    bills_a_plan(charges[second], found.phone, day)
      and any first in 0..second { bills_a_plan(charges[first], found.phone, day) }
  }

  prove lists(overlaps(charges), found.phone, day)
}

// Nor about a day of an ordinary plan change, if a credit for that day matches the old plan.
pub proof fn credited_days_are_cleared(
  charges: [Charge],
  was: Int,
  now: Int,
  credit: Charge,
  day: Day,
) {
  require 0 <= was < charges.size and 0 <= now < charges.size

  spec phone = charges[was].phone

  require every at in 0..charges.size {
    if bills_a_plan(charges[at], phone, day) { at == was or at == now }
  }

  require was == now or charges[was].name != charges[now].name
  require charges.has(credit) and credit.covers(day) and matches(credit, charges[was])

  claim not lists(overlaps(charges), phone, day)
}

spec fn lists(found: [Overlap], phone: Str, day: Day) -> Bool {
  found.any(overlap => overlap.phone == phone and overlap.days.has(day))
}

spec fn bills_a_plan(charge: Charge, phone: Str, day: Day) -> Bool {
  charge.kind == :plan and charge.amount > 0 and charge.phone == phone and charge.covers(day)
}

fn phones_with_plans(charges: [Charge]) -> List<Text> {
  claim every charge in charges {
    if is_plan_charge(charge) { result.has(charge.phone) }
  }

  var phones = List<Text>()
  for charge in charges {
    if is_plan_charge(charge) and not phones.has(charge.phone) { phones.push(charge.phone) }
  }

  phones
}

fn doubled_runs(charges: [Charge], phone: Str) -> List<Span> {
  claim every day: Day {
    is_doubled(charges, phone, day) == result.any(run => run.has(day))
  }

  plans = charges.filter(charge => charge.kind == :plan and charge.phone == phone)
  all_days = extent(plans) else return []
  var runs = List<Span>()
  for day in all_days.first..=all_days.last {
    if is_doubled(charges, phone, day) { add_day(edit runs, day) }
  }

  runs
}

fn add_day(edit runs: List<Span>, day: Day) {
  claim every other: Day {
    runs.any(run => run.has(other)) == (other == day or (old runs).any(run => run.has(other)))
  }

  if runs.last() is some(run) and run.last == day - 1 {
    runs[runs.size - 1] = Span { first: run.first, last: day }
  } else {
    runs.push(Span { first: day, last: day })
  }
}

// The shortest span that has every day of the given charges.
pub fn extent(charges: [Charge]) -> Span? {
  claim every charge in charges {
    if charge.days is some(span) { result is some(whole) and whole.contains(span) }
  }

  var whole: Span? = none
  for charge in charges {
    span = charge.days else continue
    so_far = whole else span
    whole = Span { first: min(so_far.first, span.first), last: max(so_far.last, span.last) }
  }

  whole
}

// The plan charges and credits that have a part in an overlap.
pub fn Overlap.evidence(self, charges: [Charge]) -> List<Charge> {
  charges.filter(
    charge => charge.kind == :plan and charge.phone == @phone and days_in(charge, @days) > 0
  )
}

// Estimates what the carrier owes: the older plans' share of those days, less any credit that was
// too small to match.
pub fn Overlap.overcharge(self, charges: [Charge]) -> Cents {
  plans = @evidence(charges)
  surplus = surplus_days(plans, self)
  var owed = 0
  for index, charge in plans {
    billed = charge.days else continue
    if is_plan_charge(charge) {
      owed += share(charge.amount, surplus[index], billed.length())
    } else if is_short_credit(charge, plans) {
      owed += share(charge.amount, days_in(charge, @days), billed.length())
    }
  }

  max(0, owed)
}

pub fn is_short_credit(credit: Charge, charges: [Charge]) -> Bool {
  plans = charges.filter(plan => is_plan_charge(plan) and is_same_plan(plan, credit))
  is_plan_credit(credit) and not plans.is_empty() and not plans.any(plan => matches(credit, plan))
}

fn days_in(charge: Charge, span: Span) -> Int { charge.days?.shared_with(span)?.length() else 0 }

// Counts, for each charge, the days on which it stands beside a plan that the family would keep
// instead. That's the one that began last.
fn surplus_days(plans: [Charge], overlap: Overlap) -> List<Int> {
  var counts = List.filled(plans.size, 0)
  for day in overlap.days.first..=overlap.days.last {
    billed = standing(plans, overlap.phone, day)
    kept = billed.max_by(at => (plans[at].days?.first else 0, plans[at].amount, at))
    for at in billed {
      if kept != at { counts[at] += 1 }
    }
  }

  counts
}
