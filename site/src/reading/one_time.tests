// Adds one-time lines to the text of two bills, and expects the forecast to stay as it was.
import ../forecast { likely_total }
import ../helpers { on }
import ./both { Pasted, read_bills }

fn danas(lines: Str) -> Pasted { Pasted { text: "Dana 555-010-4417\n{lines}" } }

fn forecast(earlier: Pasted, later: Pasted) -> Int {
  likely_total(read_bills(earlier, later, on(12, 31)).later.bill)
}

// With no billing period, only the new plan's 19 days say which month this bill is for.
const old_plan = "Unlimited Start $45.00"
const new_plan = "Unlimited Plus Dec 20 - Jan 7 $39.84"

fn forecast_with(lines: Str) -> Int { forecast(danas(old_plan), danas("{new_plan}\n{lines}")) }

test "a one-time line's dates don't set the bill's month" {
  expect forecast_with("") == 6500
  for lines in [
    "One-time charges\nSetup Nov 1 - Nov 30 $5.00",
    "Past due Nov 1 - Nov 30 $5.00",
    "One-time charges\nUnlimited Plus Nov 1 - Nov 30 $5.00",
    "One-time charges\nUnlimited Plus Jan 10 - Jan 15 $5.00",
  ] {
    expect forecast_with(lines) == 6500
    expect forecast(danas("{old_plan}\n{lines}"), danas(new_plan)) == 6500
  }
}

test "nor does a plan's month that's billed long afterward" {
  later = "Period Dec 8 - Jan 7\n{old_plan}\nCloud Dec 20 - Jan 7 $3.80"
  late = "One-time charges\nUnlimited Start Sep 8 - Oct 7 $45.00"
  expect forecast(danas(old_plan), danas(later)) == 5120
  expect forecast(danas(old_plan), danas("{later}\n{late}")) == 5120
}
