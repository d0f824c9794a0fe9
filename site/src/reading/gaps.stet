// Fills in the days and the plan names that a bill leaves for its reader to work out.
import ../bill { Charge }
import ../days { Span }
import ../double_billing { is_plan_charge, is_plan_credit }

// A monthly charge that has no dates pays for the bill's month.
pub fn fill_in_days(charges: [Charge], month: Span) -> List<Charge> {
  dated = charges.map(charge => {
    is_partial = charge.is_partial or is_unlabeled_partial(charge, charges, month)
    is_whole = not (is_partial or charge.is_one_time() or charge.is_reversal())
    Charge {
      ..charge,
      is_partial,
      days: if is_whole { charge.days else month } else { charge.days },
    }
  })

  dated.map(charge => Charge {
    ..charge,
    days: charge.days else days_of_counterpart(charge, dated),
  })
}

// A span that's nearly the month is still only part of it, and so is the smaller of two undated
// charges for one plan.
fn is_unlabeled_partial(charge: Charge, charges: [Charge], month: Span) -> Bool {
  if charge.days is some(span) { return month.contains(span) and span != month }

  is_plan_charge(charge)
    and charges.any(
      other => is_plan_charge(other)
        and other.phone == charge.phone
        and other.name == charge.name
        and other.amount > charge.amount
    )
}

// A plan change's credit and its partial charge are for the same days, so either can date the
// other. A credit for a plan's whole price is for all of that plan's days.
fn days_of_counterpart(charge: Charge, charges: [Charge]) -> Span? {
  if charge.kind != :plan or not (charge.is_partial or charge.is_reversal()) { return none }

  opposites = charges.filter(
    other => other.kind == :plan
      and other.phone == charge.phone
      and other.days is not none
      and other.is_reversal() != charge.is_reversal()
  )
  refunded =
    opposites.first_where(other => other.name == charge.name and other.amount == -charge.amount)
  (refunded else opposites.first_where(other => other.is_partial))?.days
}

// A credit may shorten its plan's name or leave it out. It's then taken to be for the oldest plan
// that it could mean.
pub fn name_credit(credit: Charge, both_bills: [Charge]) -> Charge {
  if not is_plan_credit(credit) { return credit }

  plans = both_bills.filter(plan => is_plan_charge(plan) and plan.phone == credit.phone)
  if plans.any(plan => plan.name == credit.name) { return credit }

  words = credit.name.words().list()
  fitting = plans.filter(
    plan => credit.days is some(span)
      and plan.covers(span.first)
      and words.all(word => plan.name.words().list().has(word))
  )
  oldest = fitting.min_by(plan => plan.days?.first else 0) else return credit
  Charge { ..credit, name: oldest.name }
}
