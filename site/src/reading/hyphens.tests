// Some bills write 11/20/26 as 11-20-26, which looks a little like a phone's number or a span.
import ../days { date_of }
import ../double_billing { overlaps }
import ../test_helpers/charges { on }
import ../test_helpers/lines { start }
import ../test_helpers/readings { forecast, read_danas }
import ./rows { Row, read_rows }

test "the days that are disputed are the ones that the hyphenated dates give" {
  reading = read_danas(
    start,
    "Unlimited Plus 11-20-26 - 12-07-26 $39.00\nUnlimited Plus 12-08-2026 to 01-07-2027 $65.00",
  )
  charges = reading.earlier.bill.charges + reading.later.bill.charges
  expect overlaps(charges).map(it => "{it.days.text()} {it.overcharge(charges)}")
    == ["Nov 20 – Dec 7 2700"]
  expect forecast(reading) == 6500
}

data Writing { is_padded: Bool, has_century: Bool }
type DaysOn = Int where 0 <= it <= 800

fn Writing.of(self, days_on: Int, gap: Str) -> Text {
  date = date_of(on(1, 1) + days_on)
  width = if @is_padded { 2 } else { 1 }
  year = if @has_century { date.year } else { date.year % 100 }
  "{date.month.zero_pad(width)}{gap}{date.day.zero_pad(width)}{gap}{year}"
}

// A and B stand for two dates.
table Layout | text: Str {
  alone      | "Cloud A $5.00"
  credit     | "Cloud A -$5.00"
  bare       | "Cloud A 5.00"
  first      | "A Cloud $5.00"
  bracketed  | "Cloud (prorated, A) $5.00"
  ending     | "Promo ends A -$5.00"
  dash       | "Cloud A - B $5.00"
  tight      | "Cloud A-B $5.00"
  long_dash  | "Cloud A–B $5.00"
  word       | "Cloud A to B $5.00"
  own_cell   | "Cloud\nA thru B\n$5.00"
  mixed      | "Cloud Jan 1 - B $5.00"
  phone      | "555-010-2026 A - B 555-010-1226 $5.00"
  phone_last | "Cloud A 1-555-010-4417 $5.00"
}

test "wherever a date is, and however it's padded, hyphens are read as slashes are" (
  writing: Writing,
  first: DaysOn,
  length: DaysOn,
  layout: Layout,
) {
  readings = ["-", "/"].map(gap => {
    (from, to) = (writing.of(first, gap), writing.of(first + length, gap))
    read_rows(layout.text.replace("A", from).replace("B", to))
  })

  expect readings[0] == readings[1]
}

test "one end of a span may leave off its year" {
  for line in ["Cloud 11/08/26 - 12/07 $5", "Cloud 11/20 to 12/07/26 $5"] {
    expect read_rows(line.replace("/", "-")) == read_rows(line)
  }
}

type Pair = Int where 1 <= it <= 28

test "a phone's number is never a date, however it's grouped" (a: Pair, b: Pair, c: Pair) {
  (x, y, z) = (a.zero_pad(2), b.zero_pad(2), c.zero_pad(2))
  for number in [
    "5{x}-0{y}-20{z}",
    "1-5{x}-0{y}-20{z}",
    "+1-5{x}-0{y}-20{z}",
    "xxx-xxx-20{z}",
    "555-{x}-{y}-20{z}",
    "{x}-{y}-{z}-44-17",
    "55-50-{x}-{y}-{z}",
    "{x}-{y}-{z}-{x}-{y}",
  ] {
    row = read_rows("Dana {number}")[0]
    expect row.date is none and row.span is none
  }
}

test "nor is a range or a short code" {
  for label in ["Lines 1-2", "Lines 1-2 to 3-4", "Code 1-2-3", "Code 13-20-26", "Code 11-20-1926"] {
    expect read_rows("{label} $5") == [Row { label, amount: 500 }]
  }
}
