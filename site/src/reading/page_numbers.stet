// A count that's alone on its line may be a page's number, and no part of the charge above it.
import ../bill { Kind }
import ../days { Day }
import ./figures { usual_terms }
import ./rows { Row }
import ./wording

// Drops each such count where the words above it are enough to tell.
pub fn without_page_numbers(rows: [Row], today: Day) -> List<Row> {
  rows.map(row => if is_a_page_number(row, today) { uncounted(row) } else { row })
}

fn is_a_page_number(row: Row, today: Day) -> Bool {
  if not row.has_lone_count { return false }
  if row.amount is none { return true }

  // "Netflix credit" is a discount if it's one of twelve.
  is_uncounted(row.kind_without_count())
    and not wording.says_payment_plan(row.label)
    and not (row.is_credit() and has_a_usual_term(row, today))
}

// With a count, the payment of an earlier bill would be forecast as a discount.
fn is_uncounted(kind: Kind) -> Bool { kind is :plan | :add_on | :tax | :one_time | :balance }

// Payments run for a year or more, and none is for part of a month.
fn has_a_usual_term(row: Row, today: Day) -> Bool {
  is_partial = wording.says_partial(row.label)
    or (row.span?.span_near(today) is some(days) and days.length() < 28)
  row.installment is some(count) and usual_terms.has(count.out_of) and not is_partial
}

// An unfamiliar line may turn out to be a plan, a tax, a sum or a phone's heading, once the bills
// are read without its count.
pub fn is_in_doubt(row: Row, today: Day) -> Bool {
  row.has_lone_count
    and row.installment is not none
    and row.kind_without_count() == :unclear
    and (row.phone is not none or not wording.names_a_device(row.label))
    and not wording.mentions_payments(row.label)
    and wording.total_of(row.label) is none
    and not has_a_usual_term(row, today)
}

pub fn without_doubtful_counts(rows: [Row], today: Day) -> List<Row> {
  rows.map(row => if is_in_doubt(row, today) { uncounted(row) } else { row })
}

// What a row with an amount was read as without its count, and what the family says that it is.
pub data Trial { guess: Kind, correction: Kind? }

// Any line that comes every month is guessed to be an add-on, so that guess isn't enough.
pub fn settle_doubts(edit rows: List<Row>, trials: [Trial], today: Day) {
  priced = List.filled_by(rows.size, at => at).filter(at => rows[at].amount is not none)
  for index, at in priced {
    trial = trials[index]
    is_no_payment =
      trial.correction.map(is_uncounted) else (trial.guess is :plan | :tax | :not_a_charge)
    if is_no_payment and is_in_doubt(rows[at], today) { rows[at] = uncounted(rows[at]) }
  }
}

fn uncounted(row: Row) -> Row {
  Row { ..row, installment: none, date_if_no_count: none, has_lone_count: false }
}
