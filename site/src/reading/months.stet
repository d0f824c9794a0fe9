// Works out which month each bill pays for. Carriers that bill in advance print the month that has
// just gone at the top, so the plans' own dates count for more than the billing period.
import ../bill { Charge, Kind }
import ../credits { is_plan_credit }
import ../days { Day, Span, date_of, month_ending, month_starting }
import ../money { prorate }
import ./items { Item }
import ./sheet { Sheet }

// A month is assumed when neither bill has any dates.
pub data Months { earlier: Span, later: Span, is_assumed: Bool = false }

// All that a bill's month is worked out from.
pub data Clues { period: Span?, charges: List<Charge> }

// A fee's dates say nothing about its bill's. But a carrier may list the pieces of a plan change
// among its one-time charges, and without those the doubled days couldn't be placed.
pub fn clues_in(sheet: Sheet) -> Clues {
  Clues { period: sheet.period, charges: sheet.items.filter(is_a_clue).map(item => item.charge) }
}

pub fn is_a_clue(item: Item) -> Bool {
  not item.is_for_another_bill and (item.charge.kind == :plan or not item.charge.is_one_time())
}

// Until the guesses are made, an unfamiliar line may be a monthly one.
pub fn first_clues_in(sheet: Sheet) -> Clues {
  charges = sheet.items.filter(could_date_its_bill).map(item => item.charge)
  Clues { period: sheet.period, charges }
}

// The months as they seem while the lines' kinds are still being worked out.
pub fn months_so_far(earlier: Sheet, later: Sheet, today: Day) -> Months {
  find_months(first_clues_in(earlier), first_clues_in(later), today)
}

// A line that's listed as one-time dates its bill only if it's a piece of a plan change.
fn could_date_its_bill(item: Item) -> Bool {
  if item.is_for_another_bill or (item.correction is some(kind) and not kind.is_monthly) {
    return false
  }

  if item.charge.kind == :unclear { return not item.charge.is_listed_as_one_time }
  item.charge.kind == :plan or not item.charge.is_one_time()
}

pub fn find_months(earlier: Clues, later: Clues, today: Day) -> Months {
  is_in_advance = bills_in_advance(earlier) or bills_in_advance(later)
  first = stated_month(earlier, is_in_advance)
  second = stated_month(later, is_in_advance)
    else first.map(month => month_starting(month.last + 1))
    else month_of_partials(monthly(earlier.charges), monthly(later.charges))
    else month_of_partials(earlier.charges, later.charges)

  later_month = second else month_ending(today)
  Months {
    earlier: first else month_ending(later_month.first - 1),
    later: later_month,
    is_assumed: second is none,
  }
}

fn monthly(charges: [Charge]) -> List<Charge> { charges.filter(it => not it.is_listed_as_one_time) }

fn bills_in_advance(bill: Clues) -> Bool {
  month_of_plans(bill) is some(month) and bill.period is some(period) and month.first > period.last
}

fn stated_month(bill: Clues, is_in_advance: Bool) -> Span? {
  if month_of_plans(bill) is some(month) { return month }
  period = bill.period else return month_of_others(monthly(bill.charges))
  if is_in_advance { return month_starting(period.last + 1) }
  if period.is_month_long() { period } else { month_ending(period.last) }
}

// A line may be for a month that has gone, and then a plan's partial month runs past it.
fn month_of_others(charges: [Charge]) -> Span? {
  month = try latest_month(charges)
  if last_day_of_plans(charges) is some(day) and day > month.last {
    month_ending(day)
  } else {
    month
  }
}

fn month_of_plans(bill: Clues) -> Span? {
  plans = bill.charges.filter(charge => charge.kind == :plan and charge.amount > 0)
  in_full = plans.filter(plan => not plan.is_partial and plan.days is none)
  billed_again = plans.filter(
    plan => plan.days is not none
      and in_full.any(
        it => it.phone == plan.phone and it.name == plan.name and not was_given_up(it, plan, bill)
      )
  )
  backdated = billed_again.filter(plan => is_backdated(plan, bill))
  current = plans.filter(
    plan => not backdated.has(plan)
      and (not plan.is_listed_as_one_time or is_misfiled(plan, plans, bill))
  )
  if latest_month(current) is some(month) { return month }

  // A plan that's billed for past days and also in full is being billed for the month after them,
  // unless that month was over before the bill's period began.
  months_after = billed_again.filter_map(plan => plan.days).map(it => month_after(it, bill))
  months_after.first_where(month => month.last >= (bill.period?.first else month.last))
}

// A whole month whose price was credited back during the bill's period is that period's, and the
// piece is what came after it.
fn was_given_up(whole: Charge, piece: Charge, bill: Clues) -> Bool {
  (some(period), some(days)) = (bill.period, piece.days) else return false
  if not period.contains(days) { return false }

  piece_gap = (prorate(piece.amount, period.length(), days.length()) - whole.amount).abs()
  bill.charges.any(
    credit => is_plan_credit(credit)
      and (credit.phone, credit.name) == (whole.phone, whole.name)
      and credit.days is some(span)
      and (prorate(-credit.amount, period.length(), span.length()) - whole.amount).abs()
        <= piece_gap
  )
}

// A short month may have moved the cycle, as in "Feb 28 - Mar 28", which only the period shows.
fn month_after(past: Span, bill: Clues) -> Span {
  if bill.period is some(period) and period.first == past.last + 1 and period.is_month_long() {
    return period
  }

  month_starting(past.last + 1)
}

// A plan that changed on a cycle's first day is billed for the whole of a month that has gone.
fn is_backdated(plan: Charge, bill: Clues) -> Bool {
  if plan.days is some(span) and bill.period is some(period) and span.last < period.first {
    return true
  }

  bill.charges.any(
    it => it.amount < 0
      and (it.kind, it.phone, it.days) == (Kind.plan, plan.phone, plan.days)
      and it.name != plan.name
  )
}

// A phone's only plan, billed for the coming month, is under a heading that wasn't meant for it.
fn is_misfiled(plan: Charge, plans: [Charge], bill: Clues) -> Bool {
  (some(span), some(period)) = (plan.days, bill.period) else return false
  span.first == period.last + 1 and not monthly(plans).any(it => it.phone == plan.phone)
}

fn latest_month(charges: [Charge]) -> Span? {
  spans = charges.filter(charge => not charge.is_partial).filter_map(charge => charge.days)
  spans.filter(span => span.is_month_long()).max_by(span => (span.last, span.length()))
}

// A partial month usually runs to the end of the billing cycle. This returns the later bill's
// month.
fn month_of_partials(earlier: [Charge], later: [Charge]) -> Span? {
  if last_day_of_plans(later) is some(day) { return month_ending(day) }
  month_starting((try last_day_of_plans(earlier)) + 1)
}

fn last_day_of_plans(charges: [Charge]) -> Day? {
  charges.filter(charge => charge.kind == :plan).filter_map(charge => charge.days?.last).max()
}

// A partial month may give only the day that it began.
pub fn days_billed(item: Item, month: Span) -> Span? {
  if item.charge.days is not none or not item.charge.is_partial { return item.charge.days }
  rest_of_cycle(try item.date, month)
}

// The days from a date to the end of the billing cycle that it's in, if that's near this month.
fn rest_of_cycle(from: Day, month: Span) -> Span? {
  if month.has(from) { return Span { first: from, last: month.last } }
  month_ago = (try date_of(month.first).plus_months(-1)).day_number()
  if month_ago <= from < month.first { Span { first: from, last: month.first - 1 } } else { none }
}
