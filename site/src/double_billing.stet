// Finds the days on which a phone paid for two plans. It takes the charges of both bills together,
// since a plan is often billed in advance on one bill and credited on the next.
import ./bill { Charge }
import ./credits { allot_credits, is_plan_credit, is_same_plan, least_worth, worth }
import ./days { Day, Span }
import ./money { Cents, prorate }

pub data Overlap { phone: Text, days: Span }

pub fn is_plan_charge(charge: Charge) -> Bool { charge.kind == :plan and charge.amount > 0 }

// The positions of the charges that bill a phone for a plan on a day, and weren't credited for it.
fn uncredited_plans(charges: [Charge], phone: Str, day: Day) -> List<Int> {
  claim every at in result {
    0 <= at < charges.size and bills_a_plan(charges[at], phone, day)
  }

  claim every second in 0..result.size {
    every first in 0..second { result[first] < result[second] }
  }

  claim every at in 0..charges.size {
    if bills_a_plan(charges[at], phone, day) and not is_credited(charges[at], charges, day) {
      result.has(at)
    }
  }

  claim every at in result {
    if is_credited(charges[at], charges, day) { has_a_copy(charges, at, day) }
  }

  open = plans_billed(charges, phone, day)
  allotments = allotments_among(charges, open, day)
  open.filter(at => allotments.sum(it => it.worth_to(at)) < least_worth(charges[at]))
}

fn plans_billed(charges: [Charge], phone: Str, day: Day) -> List<Int> {
  claim every at: Int {
    result.has(at) == (0 <= at < charges.size and bills_a_plan(charges[at], phone, day))
  }

  claim every second in 0..result.size {
    every first in 0..second { result[first] < result[second] }
  }

  var open = List<Int>()
  for at, plan in charges {
    if is_plan_charge(plan) and plan.phone == phone and plan.covers(day) { open.push(at) }
  }

  open
}

// The positions of a credit and of the charge that it counts toward on some day.
data Allotment { credit: Int, plan: Int, worth: i128 }

fn Allotment.worth_to(self, plan: Int) -> i128 {
  if @plan == plan { @worth } else { 0 }
}

spec fn given_to(plan: Int, allotments: [Allotment]) -> Int {
  allotments.sum(it => it.worth_to(plan))
}

// Each credit for the day counts toward one of its plan's open charges, if there are any.
fn allotments_among(charges: [Charge], open: [Int], day: Day) -> List<Allotment> {
  proved require every at in open { 0 <= at < charges.size }

  // No credit counts toward two charges.
  claim every second in 0..result.size {
    every first in 0..second { result[first].credit < result[second].credit }
  }

  claim every at in open { given_to(at, result) <= credited(charges[at], charges, day) }
  claim every at in open {
    is_copied(charges, open, at) or given_to(at, result) == credited(charges[at], charges, day)
  }

  proposed = allot_credits(charges, open, day)
  var allotments = List<Allotment>()
  for at, credit in charges {
    invariant every it in open {
      given_to(it, allotments) <= credited(charges[it], charges[..at], day)
    }

    invariant every it in open {
      is_copied(charges, open, it)
        or given_to(it, allotments) == credited(charges[it], charges[..at], day)
    }

    if not is_plan_credit(credit) or not credit.covers(day) { continue }
    copies = open.filter(it => is_same_plan(charges[it], credit))
    plan = copies.first_where(it => proposed.get(at) == it) else copies.first() else continue
    allotments.push(Allotment { credit: at, plan, worth: worth(credit, charges[plan]) })
  }

  allotments
}

spec fn is_copied(charges: [Charge], open: [Int], at: Int) -> Bool {
  require 0 <= at < charges.size and every it in open { 0 <= it < charges.size }

  open.any(other => other != at and is_same_plan(charges[other], charges[at]))
}

// What all of a plan's credits for a day are worth.
spec fn credited(plan: Charge, charges: [Charge], day: Day) -> Int {
  charges.sum(credit => if credit.covers(day) { worth(credit, plan) } else { 0 })
}

pub spec fn is_credited(plan: Charge, charges: [Charge], day: Day) -> Bool {
  credited(plan, charges, day) >= least_worth(plan)
}

spec fn has_a_copy(charges: [Charge], at: Int, day: Day) -> Bool {
  require 0 <= at < charges.size

  any other in 0..charges.size {
    other != at
      and bills_a_plan(charges[other], charges[at].phone, day)
      and charges[other].name == charges[at].name
  }
}

fn is_doubled(charges: [Charge], phone: Str, day: Day) -> Bool {
  uncredited_plans(charges, phone, day).size > 1
}

// Lists each unbroken run of days that a phone was billed for twice.
pub fn overlaps(charges: [Charge]) -> List<Overlap> {
  claim every phone: Text {
    every day: Day { lists(result, phone, day) == is_doubled(charges, phone, day) }
  }

  claim every phone: Text {
    every day: Day { is_checked(charges, phone, day) }
  }

  var found = List<Overlap>()
  phones = phones_with_plans(charges)
  for done, phone in phones {
    invariant every other: Text {
      every day: Day {
        lists(found, other, day) == (phones[..done].has(other) and is_doubled(charges, other, day))
      }
    }

    found.append(doubled_runs(charges, phone).map(run => Overlap { phone, days: run }))
  }

  found
}

// The rule as the family would put it: two plans billed a day, and neither one's credits match it.
pub proof fn uncredited_days_are_pointed_out(charges: [Charge], first: Int, second: Int, day: Day) {
  require 0 <= first < second < charges.size and overlaps(charges) returns _

  spec a = charges[first]
  spec b = charges[second]

  require a.kind == :plan and b.kind == :plan and a.amount > 0 and b.amount > 0
  require a.phone == b.phone and a.covers(day) and b.covers(day)
  require not is_credited(a, charges, day) and not is_credited(b, charges, day)

  claim lists(overlaps(charges), a.phone, day)
}

// Nobody is sent to complain about a day that only one plan billed.
pub proof fn only_doubled_days_are_pointed_out(charges: [Charge], found: Overlap, day: Day) {
  require overlaps(charges).has(found) and found.days.has(day)
  claim any second in 0..charges.size {
    bills_a_plan(charges[second], found.phone, day)
      and any first in 0..second { bills_a_plan(charges[first], found.phone, day) }
  }

  prove lists(overlaps(charges), found.phone, day)
}

// Nor about a day of an ordinary plan change, if that day's credits match the old plan.
pub proof fn credited_days_are_cleared(charges: [Charge], was: Int, now: Int, day: Day) {
  require 0 <= was < charges.size and 0 <= now < charges.size

  spec phone = charges[was].phone

  require every at in 0..charges.size {
    if bills_a_plan(charges[at], phone, day) { at == was or at == now }
  }

  require was == now or charges[was].name != charges[now].name
  require is_credited(charges[was], charges, day)

  claim not lists(overlaps(charges), phone, day)

  prove every at in uncredited_plans(charges, phone, day) { at == now }
}

// A credit that matches by itself is enough, whatever others there are.
pub proof fn one_credit_is_enough(plan: Charge, charges: [Charge], credit: Charge, day: Day) {
  require charges.has(credit) and credit.covers(day) and worth(credit, plan) >= least_worth(plan)
  claim is_credited(plan, charges, day)
}

// The order of the lines doesn't change whether a plan's credits match it.
pub proof fn credits_match_in_any_order(plan: Charge, a: [Charge], b: [Charge], day: Day) {
  require is_permutation(a, b)
  claim is_credited(plan, a, day) == is_credited(plan, b, day)
}

spec fn lists(found: [Overlap], phone: Str, day: Day) -> Bool {
  found.any(overlap => overlap.phone == phone and overlap.days.has(day))
}

// If a plan billed the day, working it out didn't panic. A proof knows nothing of a call that does.
spec fn is_checked(charges: [Charge], phone: Str, day: Day) -> Bool {
  not charges.any(it => bills_a_plan(it, phone, day))
    or uncredited_plans(charges, phone, day) returns _
}

spec fn bills_a_plan(charge: Charge, phone: Str, day: Day) -> Bool {
  charge.kind == :plan and charge.amount > 0 and charge.phone == phone and charge.covers(day)
}

fn phones_with_plans(charges: [Charge]) -> List<Text> {
  claim every charge in charges {
    if is_plan_charge(charge) { result.has(charge.phone) }
  }

  var phones = List<Text>()
  for charge in charges {
    if is_plan_charge(charge) and not phones.has(charge.phone) { phones.push(charge.phone) }
  }

  phones
}

fn doubled_runs(charges: [Charge], phone: Str) -> List<Span> {
  claim every day: Day {
    is_doubled(charges, phone, day) == result.any(run => run.has(day))
  }

  claim every day: Day { is_checked(charges, phone, day) }

  plans = charges.filter(charge => charge.kind == :plan and charge.phone == phone)
  all_days = extent(plans) else return []
  var runs = List<Span>()
  for day in all_days.first..=all_days.last {
    if is_doubled(charges, phone, day) { add_day(edit runs, day) }
  }

  runs
}

fn add_day(edit runs: List<Span>, day: Day) {
  claim every other: Day {
    runs.any(run => run.has(other)) == (other == day or (old runs).any(run => run.has(other)))
  }

  if runs.last() is some(run) and run.last == day - 1 {
    runs[runs.size - 1] = Span { first: run.first, last: day }
  } else {
    runs.push(Span { first: day, last: day })
  }
}

// The shortest span that has every day of the given charges.
pub fn extent(charges: [Charge]) -> Span? {
  claim every charge in charges {
    if charge.days is some(span) { result is some(whole) and whole.contains(span) }
  }

  var whole: Span? = none
  for charge in charges {
    span = charge.days else continue
    so_far = whole else span
    whole = Span { first: min(so_far.first, span.first), last: max(so_far.last, span.last) }
  }

  whole
}

// The plan charges and credits that have a part in an overlap.
pub fn Overlap.evidence(self, charges: [Charge]) -> List<Charge> {
  charges.filter(
    charge => charge.kind == :plan and charge.phone == @phone and days_in(charge, @days) > 0
  )
}

// Estimates what the carrier owes: the older plans' price for those days, less any credits that
// were too small to match.
pub fn Overlap.overcharge(self, charges: [Charge]) -> Cents {
  plans = @evidence(charges)
  counts = days_at_issue(plans, self)
  var owed = 0
  for index, charge in plans {
    billed = charge.days else continue
    owed += prorate(charge.amount, counts[index], billed.length())
  }

  max(0, owed)
}

pub fn Overlap.has_short_credit(self, charges: [Charge]) -> Bool {
  plans = @evidence(charges)
  credits = List.filled_by(plans.size, at => at).filter(at => is_plan_credit(plans[at]))
  if credits.is_empty() { return false }

  counts = days_at_issue(plans, self)
  credits.any(at => counts[at] > 0)
}

fn days_in(charge: Charge, span: Span) -> Int { charge.days?.shared_with(span)?.length() else 0 }

// Counts, for each charge, the days on which it's uncredited beside a plan that the family would
// keep instead. That's the one that began last. For a credit, it counts the days on which it fell
// short.
fn days_at_issue(plans: [Charge], overlap: Overlap) -> List<Int> {
  var counts = List.filled(plans.size, 0)
  for day in overlap.days.first..=overlap.days.last {
    billed = uncredited_plans(plans, overlap.phone, day)
    kept = billed.max_by(at => (plans[at].days?.first else 0, plans[at].amount, at))
    for at in billed {
      if kept != at { counts[at] += 1 }
    }

    for it in allotments_among(plans, plans_billed(plans, overlap.phone, day), day) {
      if billed.has(it.plan) { counts[it.credit] += 1 }
    }
  }

  counts
}
