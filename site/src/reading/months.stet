// Works out which month each bill pays for. Carriers that bill in advance print the month that has
// just gone at the top, so the plans' own dates count for more than the billing period.
import ../bill { Charge, Kind }
import ../days { Day, Span, month_ending, month_starting }
import ./sheet { Item, Sheet }

// A month is assumed when neither bill has any dates.
pub data Months { earlier: Span, later: Span, is_assumed: Bool = false }

pub fn find_months(earlier: Sheet, later: Sheet, today: Day) -> Months {
  is_in_advance = bills_in_advance(earlier) or bills_in_advance(later)
  first = stated_month(earlier, is_in_advance)
  second = stated_month(later, is_in_advance)
    else first.map(month => month_starting(month.last + 1))
    else month_of_partials(later)
    else month_of_partials(earlier).map(month => month_starting(month.last + 1))

  later_month = second else month_ending(today)
  Months {
    earlier: first else month_ending(later_month.first - 1),
    later: later_month,
    is_assumed: second is none,
  }
}

fn charges_of(sheet: Sheet) -> List<Charge> {
  sheet.items.map(item => item.charge).filter(charge => charge.kind != :not_a_charge)
}

fn bills_in_advance(sheet: Sheet) -> Bool {
  month_of_plans(sheet) is some(month)
    and sheet.period is some(period)
    and month.first > period.last
}

fn stated_month(sheet: Sheet, is_in_advance: Bool) -> Span? {
  if month_of_plans(sheet) is some(month) { return month }
  period = sheet.period else return latest_month(charges_of(sheet))
  if is_in_advance { return month_starting(period.last + 1) }
  if period.is_month_long() { period } else { month_ending(period.last) }
}

fn month_of_plans(sheet: Sheet) -> Span? {
  plans = charges_of(sheet).filter(charge => charge.kind == :plan and charge.amount > 0)
  in_full = plans.filter(plan => not plan.is_partial and plan.days is none)
  billed_again = plans.filter(
    plan => plan.days is not none
      and in_full.any(it => it.phone == plan.phone and it.name == plan.name)
  )
  backdated = billed_again.filter(plan => is_backdated(plan, sheet))
  if latest_month(plans.filter(plan => not backdated.has(plan))) is some(month) { return month }

  // A plan that's billed for past days and also in full is being billed for the month after them.
  month_starting((try billed_again.first()?.days).last + 1)
}

// A plan that changed on a cycle's first day is billed for the whole of a month that has gone.
fn is_backdated(plan: Charge, sheet: Sheet) -> Bool {
  if plan.days is some(span) and sheet.period is some(period) and span.last < period.first {
    return true
  }

  sheet.items.any(
    it => it.charge.amount < 0
      and (it.charge.kind, it.charge.phone, it.charge.days) == (Kind.plan, plan.phone, plan.days)
      and it.charge.name != plan.name
  )
}

fn latest_month(charges: [Charge]) -> Span? {
  spans = charges.filter(charge => not charge.is_partial).filter_map(charge => charge.days)
  spans.filter(span => span.is_month_long()).max_by(span => (span.last, span.length()))
}

// A partial month usually runs to the end of the billing cycle.
fn month_of_partials(sheet: Sheet) -> Span? {
  spans = charges_of(sheet).filter(charge => charge.kind == :plan).filter_map(charge => charge.days)
  month_ending(try spans.map(span => span.last).max())
}

// A partial month may give only the day that it began.
pub fn days_billed(item: Item, month: Span) -> Span? {
  if item.charge.days is not none or not item.charge.is_partial { return item.charge.days }
  rest_of_cycle(try item.date, month)
}

// The days from a date to the end of the billing cycle that it's in, if that's near this month.
fn rest_of_cycle(from: Day, month: Span) -> Span? {
  if month.has(from) { return Span { first: from, last: month.last } }
  if month_ending(month.first - 1).has(from) {
    Span { first: from, last: month.first - 1 }
  } else {
    none
  }
}
