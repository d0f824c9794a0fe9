// "12/24" may be a day in December, or the 12th of 24 payments. It takes both bills to tell.
import ./rows { Row }
import ./wording

// Turns each count that's really a date into one.
pub fn settle_counts(rows: [Row], other_bill: [Row]) -> List<Row> {
  months = months_in(rows) + months_in(other_bill)
  rows.map(row => {
    if row.date_if_no_count is some(date) and not is_a_count(row, date.month, months, other_bill) {
      Row { ..row, installment: none, date: row.date else date }
    } else {
      row
    }
  })
}

fn months_in(rows: [Row]) -> List<Int> {
  own = rows.filter(row => not row.has_another_bills_span())
  ends = own.filter_map(row => row.span).flat_map(span => [span.from, span.to])
  (ends + own.filter_map(row => row.date)).map(date => date.month)
}

fn is_a_count(row: Row, month: Int, months: [Int], other_bill: [Row]) -> Bool {
  kind = row.kind_without_count()
  is_fee = kind is :one_time | :balance
  goes_on = other_bill.any(other => are_neighbors(row, other))
  is_in_season = months.is_empty() or months.has(month) or months.has(month % 12 + 1)
  if not is_in_season { return goes_on or not is_fee }

  // A fee or a plan may be dated the same day of each month.
  not is_fee
    and (wording.mentions_payments(row.label) or (goes_on and kind is :discount | :unclear))
}

fn are_neighbors(a: Row, b: Row) -> Bool {
  (some(ours), some(theirs)) = (a.installment, b.installment) else return false
  a.label == b.label and ours.out_of == theirs.out_of and (ours.number - theirs.number).abs() == 1
}
