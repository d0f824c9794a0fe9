// Fills in the days and the plan names that a bill leaves for its reader to work out.
import ../bill { Charge, filter_skips_fees, map_keeps_fees, without_fees }
import ../credits { is_plan_credit }
import ../days { Span }
import ../double_billing { is_plan_charge }
import ./wording

// A monthly charge that has no dates pays for the bill's month.
pub fn fill_in_days(charges: [Charge], month: Span) -> List<Charge> {
  plans = plans_among(charges)
  dated_plans = plans.map(plan => with_month(plan, plans, month))
  charges.map(charge => with_counterpart(with_month(charge, plans, month), dated_plans))
}

fn plans_among(charges: [Charge]) -> List<Charge> { charges.filter(charge => charge.kind == :plan) }

fn with_month(charge: Charge, plans: [Charge], month: Span) -> Charge {
  is_partial = charge.is_partial or is_unlabeled_partial(charge, plans, month)
  is_whole = not (is_partial or charge.is_one_time() or charge.is_reversal())
  Charge { ..charge, is_partial, days: if is_whole { charge.days else month } else { charge.days } }
}

fn with_counterpart(charge: Charge, plans: [Charge]) -> Charge {
  Charge { ..charge, days: charge.days else days_of_counterpart(charge, plans) }
}

// A span that's nearly the month is still only part of it, and so is the smaller of two undated
// charges for one plan.
fn is_unlabeled_partial(charge: Charge, plans: [Charge], month: Span) -> Bool {
  if charge.days is some(span) { return month.contains(span) and span != month }

  is_plan_charge(charge)
    and plans.any(
      other => is_plan_charge(other)
        and not other.is_partial
        and other.phone == charge.phone
        and other.name == charge.name
        and other.amount > charge.amount
    )
}

// A plan change's credit and its partial charge are for the same days, so either can date the
// other. A credit for a plan's whole price is for all of that plan's days, unless that's the
// phone's only plan. Then it's likelier to be a free month, or the refund of an old one.
fn days_of_counterpart(charge: Charge, plans: [Charge]) -> Span? {
  if charge.kind != :plan or not (charge.is_partial or charge.is_reversal()) { return none }

  opposites = plans.filter(
    other => other.phone == charge.phone
      and other.days is not none
      and other.is_reversal() != charge.is_reversal()
  )
  is_only_plan = charge.is_reversal() and opposites.size == 1 and not opposites[0].is_partial
  if is_only_plan { return none }

  refunded =
    opposites.first_where(other => other.name == charge.name and other.amount == -charge.amount)
  (refunded else opposites.first_where(other => other.is_partial))?.days
}

pub fn name_credits(charges: [Charge], both_bills: [Charge]) -> List<Charge> {
  plans = plans_among(both_bills)
  charges.map(charge => name_credit(charge, plans))
}

// A credit may shorten its plan's name or leave it out. It's then taken to be for the oldest plan
// that it could mean.
fn name_credit(credit: Charge, all_plans: [Charge]) -> Charge {
  if not is_plan_credit(credit) { return credit }

  plans = all_plans.filter(plan => is_plan_charge(plan) and plan.phone == credit.phone)
  if plans.any(plan => plan.name == credit.name) { return credit }

  words = credit.name.words().list()
  fitting = plans.filter(
    plan => credit.days is some(span)
      and plan.covers(span.first)
      and words.all(word => plan.name.words().list().has(word))
  )
  meant = fitting.min_by(plan => plan.days?.first else 0) else plan_given_up(credit, plans)
  Charge { ..credit, name: meant?.name else credit.name }
}

// A credit may also say more than its plan's name. That's only trusted on a day that another plan
// began, or else a refund for an outage would end the plan.
fn plan_given_up(credit: Charge, plans: [Charge]) -> Charge? {
  day = (try credit.days).first
  if not plans.any(plan => plan.days?.first == day) { return none }

  older = plans.filter(plan => plan.covers(day) and plan.days?.first != day)
  older
    .filter(plan => wording.beyond(credit.name, plan.name) is not none)
    .max_by(it => it.name.size)
}

pub proof fn days_ignore_fees(a: [Charge], b: [Charge], month: Span) {
  require without_fees(a) == without_fees(b)
  claim without_fees(fill_in_days(a, month)) == without_fees(fill_in_days(b, month))

  filter_skips_fees(a, charge => charge.kind == :plan)
  filter_skips_fees(b, charge => charge.kind == :plan)
  spec plans = plans_among(a)
  prove plans_among(b) == plans
  spec dated_plans = plans.map(plan => with_month(plan, plans, month))
  map_keeps_fees(a, charge => with_counterpart(with_month(charge, plans, month), dated_plans))
  map_keeps_fees(b, charge => with_counterpart(with_month(charge, plans, month), dated_plans))
}

pub proof fn names_ignore_fees(a: [Charge], all_a: [Charge], b: [Charge], all_b: [Charge]) {
  require without_fees(a) == without_fees(b) and without_fees(all_a) == without_fees(all_b)
  claim without_fees(name_credits(a, all_a)) == without_fees(name_credits(b, all_b))

  filter_skips_fees(all_a, charge => charge.kind == :plan)
  filter_skips_fees(all_b, charge => charge.kind == :plan)
  spec plans = plans_among(all_a)
  map_keeps_fees(a, charge => name_credit(charge, plans))
  map_keeps_fees(b, charge => name_credit(charge, plans))
}
