// Decides what a count means. "12/24" may be the 12th of 24 payments or a day in December, and
// "1 of 2" may be a page's number. A row loses its count when a step here finds that it's something
// else, so one that's left at the end numbers a payment or a credit. The steps are in order.
import ../bill { Installment, Kind }
import ../days { Day }
import ./dates { WrittenDate, read_date }
import ./figures { read_installment, split_letters, usual_terms }
import ./outline { Placed }
import ./rows { Row }
import ./sides { Both }
import ./wording

pub data Count {
  installment: Installment,
  // The date that it may be instead.
  as_date: WrittenDate?,
  // It was on a line by itself, so it may be a page's number.
  is_alone: Bool = false,
}

// Step 1: what the count's own line shows.

pub fn read_count(text: Str) -> (Count, Str)? {
  (installment, rest) = try read_installment(text)
  (Count { installment, as_date: read_date(text)?.0 }, rest)
}

// "18 of 30 days" is neither a count nor a date.
pub fn is_a_measure(after_count: Str) -> Bool {
  split_letters(after_count.trim_start()).0.lower_ascii() is "days" | "gb" | "mb" | "minutes"
    | "lines"
}

// "Page 1 of 2" may come between a line's cells, and mustn't take those that follow it.
pub fn is_a_page_heading(line: Row) -> Bool {
  line.label.equals_no_case_ascii("page") and has_no_other_figure(line)
}

pub fn mark_lone_count(edit line: Row) {
  is_alone = line.label.is_empty() and has_no_other_figure(line)
  if edit line.count is some(count) { count.is_alone = is_alone }
}

fn has_no_other_figure(line: Row) -> Bool {
  line.count is not none and line == Row { label: line.label, count: line.count }
}

// A row keeps its first count. One that comes with a word, as in "Payment 1/24", is no date.
pub fn joined_count(above: Row, line: Row) -> Count? {
  if above.count is not none { return above.count }
  if line.label.is_empty() { line.count } else { Count { ..try line.count, as_date: none } }
}

// Steps 2 to 4 take both bills. `try_reading` reads them to the end from the rows that it's given.
pub fn settle_counts(
  rows: Both<List<Row>>,
  today: Day,
  try_reading: fn(Both<List<Row>>) -> Both<List<Trial>>,
) -> Both<List<Row>> {
  dated = rows.map_with_other((own, other) => with_dates_settled(own, other))
  known = dated.map(own => without_page_numbers(own, today))
  doubts = known.map(own => doubts_in(own, today))
  if doubts.earlier.is_empty() and doubts.later.is_empty() { return known }

  trials = try_reading(known.zip(doubts, without_counts))
  pages = doubts.zip(trials, (own, lines) => own.filter(it => shows_a_page_number(lines[it.line])))
  known.zip(pages, without_counts)
}

// Step 2: dates. These come before page numbers, since a date may be alone on its line too.

fn with_dates_settled(rows: [Row], other_bill: [Row]) -> List<Row> {
  months = months_in(rows) + months_in(other_bill)
  rows.map(row => {
    if row.count?.as_date is some(date) and is_a_date(row, date.month, months, other_bill) {
      Row { ..row, count: none, date: row.date else date }
    } else {
      row
    }
  })
}

fn months_in(rows: [Row]) -> List<Int> {
  own = rows.filter(row => not row.has_another_bills_span())
  ends = own.filter_map(row => row.span).flat_map(span => [span.from, span.to])
  (ends + own.filter_map(row => row.date)).map(date => date.month)
}

fn is_a_date(row: Row, month: Int, months: [Int], other_bill: [Row]) -> Bool {
  kind = row.kind_without_count()
  is_fee = kind is :one_time | :balance
  goes_on = other_bill.any(other => are_neighbors(row, other))
  is_in_season = months.is_empty() or months.has(month) or months.has(month % 12 + 1)
  if not is_in_season { return is_fee and not goes_on }

  // A fee or a plan may be dated the same day of each month.
  is_fee or not (wording.mentions_payments(row.label) or (goes_on and kind is :discount | :unclear))
}

fn are_neighbors(a: Row, b: Row) -> Bool {
  (some(ours), some(theirs)) = (a.count?.installment, b.count?.installment) else return false
  a.label == b.label and ours.out_of == theirs.out_of and (ours.number - theirs.number).abs() == 1
}

// Step 3: page numbers, where the words above them are enough to tell.

fn without_page_numbers(rows: [Row], today: Day) -> List<Row> {
  rows.map(row => if is_a_page_number(row, today) { Row { ..row, count: none } } else { row })
}

fn is_a_page_number(row: Row, today: Day) -> Bool {
  if not row.has_lone_count() { return false }
  if row.amount is none { return true }

  // "Netflix credit" is a discount if it's one of twelve.
  is_misread_with_a_count(row.kind_without_count())
    and not wording.says_payment_plan(row.label)
    and not (row.is_credit() and has_a_usual_term(row, today))
}

table is_misread_with_a_count(kind: Kind) -> Bool {
  // It would be a device's payment, and its doubled days would be missed.
  :plan                            => true
  // "2 of 2" would be its last month.
  :add_on or :tax                  => true
  // It would be forecast, as a payment for a device or as a discount.
  :one_time or :balance            => true
  // These come in series, or may.
  :device or :discount or :unclear => false
  // It's left out either way.
  :not_a_charge                    => false
}

// Payments run for a year or more, and none is for part of a month.
fn has_a_usual_term(row: Row, today: Day) -> Bool {
  is_partial = wording.says_partial(row.label)
    or (row.span?.span_near(today) is some(days) and days.length() < 28)
  row.count is some(count) and usual_terms.has(count.installment.out_of) and not is_partial
}

// Step 4: page numbers below unfamiliar lines. Such a line may turn out to be a plan, a tax, a sum
// or a phone's heading, but only once the bills are read without its count.

// Where a doubtful count is among the rows, and where its line will be among the trial's.
data Doubt { row: Int, line: Int }

// What a line was read as in the trial, and what the family says that it is.
pub data Trial { guess: Kind, correction: Kind? }

// A reading has one line for each row that has an amount, in order, and no count changes which rows
// those are. So a line is found by its position. Its key wouldn't do, since that has its phone,
// which a count can change.
fn doubts_in(rows: [Row], today: Day) -> List<Doubt> {
  priced = List.filled_by(rows.size, at => at).filter(at => rows[at].amount is not none)
  List
    .filled_by(priced.size, line => Doubt { row: priced[line], line })
    .filter(it => is_in_doubt(rows[it.row], today))
}

fn is_in_doubt(row: Row, today: Day) -> Bool {
  row.has_lone_count()
    and row.kind_without_count() == :unclear
    and (row.phone is not none or not wording.names_a_device(row.label))
    and not wording.mentions_payments(row.label)
    and wording.total_of(row.label) is none
    and not has_a_usual_term(row, today)
}

fn without_counts(rows: List<Row>, doubts: List<Doubt>) -> List<Row> {
  var result = rows
  for doubt in doubts { result[doubt.row].count = none }
  result
}

// Any line that comes every month is guessed to be an add-on, so that guess isn't enough.
fn shows_a_page_number(trial: Trial) -> Bool {
  if trial.correction is some(kind) { return is_misread_with_a_count(kind) }
  trial.guess is :plan | :tax | :not_a_charge
}

// Step 5: the payment of an earlier bill, which is only known once its row has been placed. What
// looked like its count was its date, or a page's number.

pub fn drop_counts_of_payments(edit rows: List<Placed>) {
  for edit placed in rows {
    if placed.is_balance_or_payment and placed.row.is_credit() { placed.row.count = none }
  }
}
