// Picks out the rows that date a bill, and finds the billing period that it gives.
import ../days { Span }
import ./calendar { Calendar }
import ./items { kind_by_words }
import ./outline { Outline, Placed }
import ./rows { Row }
import ./wording { Total }

// The rows that show how a bill's dates are meant. A plan's count wherever they're listed.
pub fn dating_rows(outline: Outline) -> List<Row> {
  outline.rows.filter(it => is_about_the_month(it) or is_dated_plan(it)).map(it => it.row)
}

pub fn period_of(outline: Outline, calendar: Calendar) -> Span? {
  dated = outline.rows.filter(it => is_about_the_month(it) and not it.is_dated_by_its_heading)
  calendar.period_in(dated.map(it => it.row))
}

// A fee, an old balance or a line about another bill may have any dates, which say nothing about
// this one's.
fn is_about_the_month(placed: Placed) -> Bool {
  row = placed.row
  if (row.span is none and row.date is none) or row.has_another_bills_span() { return false }
  if placed.correction is some(kind) { return kind.is_monthly or kind == :not_a_charge }

  kind = kind_by_words(placed)
  if not placed.is_listed_as_one_time() { return kind is not :one_time | :balance }

  // The foot of a bill may come under the last heading.
  is_footer = wording.mentions_period(row.label) or wording.total_of(row.label) == Total.due
  kind == :not_a_charge and is_footer and not wording.says_one_time(row.label)
}

fn is_dated_plan(placed: Placed) -> Bool {
  placed.row.span is not none and (placed.correction else kind_by_words(placed)) == :plan
}
