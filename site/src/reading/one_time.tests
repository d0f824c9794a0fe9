// Adds one-time lines to the text of two bills, and expects the forecast to stay as it was.
import ../bill { Kind }
import ../money { dollars }
import ../test_helpers/charges { on }
import ../test_helpers/lines { dana, new_plan, start }
import ../test_helpers/readings { forecast, overlaps_in, read_texts }
import ./both { Pasted, read_bills }

fn danas(lines: Str) -> Text { "{dana}\n{lines}" }

// With no billing period, only the new plan's 19 days say which month this bill is for.
fn forecast_with(lines: Str) -> Int {
  forecast(read_texts(danas(start), danas("{new_plan}\n{lines}")))
}

test "a one-time line's dates don't set the bill's month" {
  expect forecast_with("") == 6500
  for lines in [
    "One-time charges\nSetup Nov 1 - Nov 30 $5.00",
    "Past due Nov 1 - Nov 30 $5.00",
    "One-time charges\nUnlimited Plus Nov 1 - Nov 30 $5.00",
    "One-time charges\nUnlimited Plus Jan 10 - Jan 15 $5.00",
  ] {
    expect forecast_with(lines) == 6500
    expect forecast(read_texts(danas("{start}\n{lines}"), danas(new_plan))) == 6500
  }
}

test "nor does an unfamiliar line for a month that was over before the plan's days" {
  expect forecast_with("Cruise Nov 1 - Nov 30 $5.00") == 6500 + 500
}

test "nor does a plan's month that's billed long afterward" {
  later = "Period Dec 8 - Jan 7\n{start}\nCloud Dec 20 - Jan 7 $3.80"
  late = "One-time charges\nUnlimited Start Sep 8 - Oct 7 $45.00"
  expect forecast(read_texts(danas(start), danas(later))) == 5120
  expect forecast(read_texts(danas(start), danas("{later}\n{late}"))) == 5120
}

test "nor do they pass for its period, or change how its other dates are read" {
  for lines in [
    "One-time charges Nov 1 - Nov 30\nSetup $5.00",
    "One-time charges\nSetup $5.00\nInstalled Nov 1 - Nov 30",
    "Late fee for billing period Nov 1 - Nov 30 $5.00",
    "Balance from last bill Nov 1 - Nov 30 $5.00",
    "Setup Nov 1 - Dec 1 $5.00",
  ] {
    expect forecast_with(lines) == 6500
  }
}

test "a fee from half a year ago doesn't put the bills in different years" {
  later = "Period Dec 8 - Jan 7\nUnlimited Plus Nov 20 - Dec 7 $39\nUnlimited Plus $65"
  reading = read_texts(
    danas("Unlimited Start Nov 8 - Dec 7 $45"),
    danas("{later}\nRoaming Jun 18 - Jun 22, 2026 $50"),
  )
  expect reading.earlier.bill.month.last + 1 == reading.later.bill.month.first
}

test "days are still checked when only a plan change's pieces have a year" {
  for plan in ["Unlimited Plus", "Flex Max"] {
    later = "Period Dec 8 - Jan 7\n{plan} $65\nOne-time charges\n{plan} Nov 20 - Dec 7, 2022 $39"
    reading = read_texts(danas("Period Nov 8 - Dec 7\n{start}"), danas(later))
    found = overlaps_in(reading)
    expect found.map(it => it.days.text()) == ["Nov 20 – Dec 7"]
  }
}

test "a period or a year at the foot of a bill counts, though the last heading is for fees" {
  fees = "{start}\nOne-time charges\nSetup $5.00"
  for foot in ["Billing period Mar 8 - Apr 7, 2024", "Total due Apr 28, 2024 $55"] {
    text = "Cloud Mar 8 - Apr 7 $5\n{fees}\n{foot}"
    expect read_texts("", danas(text)).later.bill.month.last == on(4, 7) - 730
  }
}

test "a line stops dating its bill once the family has called it one-time" {
  for line in ["Cruise Nov 1 - Nov 30 $5.00", "Cruise Nov 1 - Dec 1 $5.00"] {
    var later = Pasted { text: danas("{line}\n{new_plan}\nCloud Dec 20 - Jan 7 $3.80") }
    later.corrections[read_texts("", later.text).later.lines[0].key] = Kind.one_time
    expect forecast(read_bills(Pasted { text: danas(start) }, later, on(12, 31))) == 7120
  }
}

test "a line isn't monthly for being like one of last month's fees" {
  for (line, before) in [
    ("Zing $4", "Zing $4"),
    ("Zing $4", "Zing Dec 1 - Dec 5 $4"),
    ("Cloud -$4", "Cloud -$4"),
  ] {
    earlier = danas("{start}\nOne-time charges\n{before}")
    expect forecast(read_texts(earlier, danas("{start}\n{line}"))) == 4500
  }
}

test "the tax on a purchase stays out, though last month's bill had one too" {
  earlier = danas("{start}\nOne-time charges\nCase $20\nSales tax $2")
  expect forecast(read_texts(earlier, danas("{start}\nAccessory purchase $300\nSales tax $27")))
    == 4500
}

// Whether these are forecast, and for how much, depends on the bill's month and on the other bill.
table Usual       | text: Str {
  old_plan        | "Unlimited Start"
  new_plan        | "Unlimited Plus"
  odd_plan        | "Flex Max"
  partial_plan    | "Unlimited Plus, prorated from Dec 20"
  add_on          | "Cloud storage"
  odd_add_on      | "Zing"
  device          | "Pixel 3 of 24"
  ending_discount | "Promo ends Jan 7"
  tax             | "State tax"
}

// The last four are one-time only for being called so, and three of those are monthly lines too.
table Fee    | text: Str                     | needs_saying: Bool {
  setup      | "Setup"                       | false
  late       | "Late fee for billing period" | false
  courtesy   | "Courtesy credit"             | false
  balance    | "Past due from last bill"     | false
  unfamiliar | "Screen swap"                 | true
  add_on     | "Cloud storage"               | true
  odd_add_on | "Zing"                        | true
  tax        | "State tax"                   | true
}

table Dates     | text: Str {
  undated       | ""
  long_ago      | "Mar 3, 2019"
  last_month    | "Nov 8 - Dec 7"
  this_month    | "Dec 8 - Jan 7"
  thirty_days   | "Dec 8 - Jan 6"
  late_november | "Nov 20 - Dec 7"
  late_december | "Dec 20 - Jan 7"
  november      | "Nov 1 - Nov 30"
  shared_end    | "Nov 1 - Dec 1"
  ahead         | "Feb 1 - Feb 28"
  last_summer   | "Jun 18 - Jun 22, 2026"
}

type Saying = under_a_heading | under_a_dated_heading | in_its_label | by_its_words

// With only three prices, lines often cost the same.
table Price | cents: Int {
  small     | 600
  plan      | 4500
  credit    | -2700
}

data UsualLine { label: Usual, dates: Dates, price: Price }
data FeeLine { label: Fee, dates: Dates, price: Price, saying: Saying, below: u8 }
data Drawn { has_period: Bool, lines: List<(Bool, UsualLine)>, fees: List<FeeLine> }

fn FeeLine.text(self) -> Text {
  // With a run of days, these would be a partial month of the add-on, which shows that it's
  // monthly.
  is_piece = @label is :add_on | :odd_add_on and @dates is not :undated | :long_ago
  dates = if is_piece { "" } else { @dates.text }
  figures = "{dates} {dollars(@price.cents)}"
  match @saying {
    :under_a_heading => "One-time charges\n{@label.text} {figures}"
    :under_a_dated_heading => "One-time charges {dates}\n{@label.text} {dollars(@price.cents)}"
    :by_its_words if not @label.needs_saying => "{@label.text} {figures}"
    else => "{@label.text} (one-time) {figures}"
  }
}

// Each line has its phone's number above it, which ends any heading for fees.
fn Drawn.printed(self, period: Dates, has_fees: Bool = false) -> Text {
  var lines = @lines.map(((is_leos, line)) => {
    phone = if is_leos { "Leo 555-010-2222" } else { dana }
    "{phone}\n{line.label.text} {line.dates.text} {dollars(line.price.cents)}"
  })

  for fee in if has_fees { @fees } else { [] } {
    lines.insert(Int(fee.below) % (lines.size + 1), fee.text())
  }

  danas("{if @has_period { "Billing period {period.text}" } else { "" }}\n{lines.join("\n")}")
}

test "whatever else is billed for an earlier month, a plan's latest days are in the bill's month" {
  for label in Usual.all.filter(it => it is :odd_add_on | :add_on | :device | :tax) {
    for dates in Dates.all.filter(it => it != :ahead) {
      later = danas("{new_plan}\n{label.text} {dates.text} $6.00")

      // A bill that writes a month with a shared end has all its spans end a day early.
      expect read_texts(danas(start), later).later.bill.month.text()
        == if dates == :shared_end { "Dec 7 – Jan 6" } else { "Dec 8 – Jan 7" }
    }
  }
}

test "whatever their dates, and wherever they are on either bill, fees leave the forecast alone" (
  earlier: Drawn,
  drawn: Drawn,
) {
  set_time_limit(120s)

  // A heading alone doesn't make a fee of last month's line at last month's price.
  var later = drawn
  for edit fee in later.fees {
    if earlier.lines.any(((_, it)) => it.label.text == fee.label.text and it.price == fee.price) {
      fee.saying = :in_its_label
    }
  }

  padded = read_texts(
    earlier.printed(:last_month, has_fees: true),
    later.printed(:this_month, has_fees: true),
  )

  // An unfamiliar line at a plan's price that ends with the cycle is read as a piece of a plan
  // change.
  charges = padded.earlier.bill.charges + padded.later.bill.charges
  if charges.any(it => it.name == "screen swap" and it.kind == :plan and it.is_partial) { return }

  expect forecast(padded)
    == forecast(read_texts(earlier.printed(:last_month), later.printed(:this_month)))
}
