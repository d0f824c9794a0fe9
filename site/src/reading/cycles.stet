// Finds the partial months that are long enough to pass for whole ones. 28 days may be all of
// February or most of March, so it takes the billing cycle to tell.
import ../days { Day, Span, date_of, month_ending, month_starting }
import ./months { first_clues_in }
import ./sheet { Sheet }
import ./sides { Both }
import ./tally { add_up_alike, tally }

type Cycles {
  // The billing periods that either bill gives.
  periods: List<Span>,
  // The days of each charge that may be a plan, on this bill and on both.
  own_plans: List<Span?>,
  all_plans: List<Span>,
}

pub fn mark_long_partials(edit sheets: Both<Sheet>) {
  claim add_up_alike(sheets, old sheets)

  mark_long_partials_on(edit sheets.earlier, sheets.later)
  mark_long_partials_on(edit sheets.later, sheets.earlier)
}

fn mark_long_partials_on(edit sheet: Sheet, other: Sheet) {
  claim tally(sheet.items) == tally(old sheet.items)
    and sheet.stated_total == old sheet.stated_total

  own_plans = days_of_plans(sheet)
  cycles = Cycles {
    periods: [sheet.period, other.period].filter_map(it => it).filter(it => it.is_month_long()),
    own_plans,
    all_plans: (own_plans + days_of_plans(other)).filter_map(it => it),
  }

  for edit item in sheet.items {
    if item.charge.days is some(span) and span.is_month_long() and cycles.is_only_part(span) {
      item.mark_as_partial()
    }
  }
}

fn days_of_plans(sheet: Sheet) -> List<Span?> {
  first_clues_in(sheet).charges
    .filter(it => it.amount > 0)
    .filter(it => it.kind == :plan or (it.kind == :unclear and it.days is not none))
    .map(it => it.days)
}

fn Cycles.is_only_part(self, span: Span) -> Bool {
  // Some plans run for 30 days or four weeks. A bill that has no other days is for one of those.
  is_only_span = not @own_plans.is_empty() and @own_plans.all(days => days == span)
  if @periods.first_where(period => period.contains(span) and period != span) is some(period) {
    return span.first > period.first or not is_only_span
  }

  if span.contains(month_ending(span.last)) or @periods.has(span) or is_only_span { return false }

  @is_finished_by_a_plan(span) or (not @follows_a_month(span) and @could_begin_on(span.last + 1))
}

fn Cycles.is_finished_by_a_plan(self, span: Span) -> Bool {
  last = month_starting(span.first).last
  @own_plans.any(days => days is some(rest) and rest.first == span.last + 1 and rest.last == last)
}

fn Cycles.follows_a_month(self, span: Span) -> Bool {
  (@periods + @all_plans).any(before => before.is_month_long() and before.last + 1 == span.first)
}

// An add-on may have a cycle of its own, which has nothing to do with the bill's.
fn Cycles.could_begin_on(self, day: Day) -> Bool {
  known = if @periods.is_empty() { @all_plans } else { @periods }
  known.flat_map(span => [span.first, span.last + 1]).any(it => date_of(it).day == date_of(day).day)
}
