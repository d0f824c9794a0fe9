// Adds one-time lines to the text of two bills, and expects the forecast to stay as it was.
import ../bill { Kind }
import ../double_billing { overlaps }
import ../forecast { likely_total }
import ../helpers { on }
import ./both { Pasted, read_bills }

fn danas(lines: Str) -> Pasted { Pasted { text: "Dana 555-010-4417\n{lines}" } }

fn forecast(earlier: Pasted, later: Pasted) -> Int {
  likely_total(read_bills(earlier, later, on(12, 31)).later.bill)
}

// With no billing period, only the new plan's 19 days say which month this bill is for.
const old_plan = "Unlimited Start $45.00"
const new_plan = "Unlimited Plus Dec 20 - Jan 7 $39.84"

fn forecast_with(lines: Str) -> Int { forecast(danas(old_plan), danas("{new_plan}\n{lines}")) }

test "a one-time line's dates don't set the bill's month" {
  expect forecast_with("") == 6500
  for lines in [
    "One-time charges\nSetup Nov 1 - Nov 30 $5.00",
    "Past due Nov 1 - Nov 30 $5.00",
    "One-time charges\nUnlimited Plus Nov 1 - Nov 30 $5.00",
    "One-time charges\nUnlimited Plus Jan 10 - Jan 15 $5.00",
  ] {
    expect forecast_with(lines) == 6500
    expect forecast(danas("{old_plan}\n{lines}"), danas(new_plan)) == 6500
  }
}

test "nor does a plan's month that's billed long afterward" {
  later = "Period Dec 8 - Jan 7\n{old_plan}\nCloud Dec 20 - Jan 7 $3.80"
  late = "One-time charges\nUnlimited Start Sep 8 - Oct 7 $45.00"
  expect forecast(danas(old_plan), danas(later)) == 5120
  expect forecast(danas(old_plan), danas("{later}\n{late}")) == 5120
}

test "nor do they pass for its period, or change how its other dates are read" {
  for lines in [
    "One-time charges Nov 1 - Nov 30\nSetup $5.00",
    "One-time charges\nSetup $5.00\nInstalled Nov 1 - Nov 30",
    "Late fee for billing period Nov 1 - Nov 30 $5.00",
    "Balance from last bill Nov 1 - Nov 30 $5.00",
    "Setup Nov 1 - Dec 1 $5.00",
  ] {
    expect forecast_with(lines) == 6500
  }
}

test "a fee from half a year ago doesn't put the bills in different years" {
  later = "Period Dec 8 - Jan 7\nUnlimited Plus Nov 20 - Dec 7 $39\nUnlimited Plus $65"
  reading = read_bills(
    danas("Unlimited Start Nov 8 - Dec 7 $45"),
    danas("{later}\nRoaming Jun 18 - Jun 22, 2026 $50"),
    on(12, 31),
  )
  expect reading.earlier.bill.month.last + 1 == reading.later.bill.month.first
}

test "days are still checked when only a plan change's pieces have a year" {
  for plan in ["Unlimited Plus", "Flex Max"] {
    later = "Period Dec 8 - Jan 7\n{plan} $65\nOne-time charges\n{plan} Nov 20 - Dec 7, 2022 $39"
    reading = read_bills(danas("Period Nov 8 - Dec 7\n{old_plan}"), danas(later), on(12, 31))
    found = overlaps(reading.earlier.bill.charges + reading.later.bill.charges)
    expect found.map(it => it.days.text()) == ["Nov 20 – Dec 7"]
  }
}

test "a period or a year at the foot of a bill counts, though the last heading is for fees" {
  fees = "{old_plan}\nOne-time charges\nSetup $5.00"
  for foot in ["Billing period Mar 8 - Apr 7, 2024", "Total due Apr 28, 2024 $55"] {
    text = "Cloud Mar 8 - Apr 7 $5\n{fees}\n{foot}"
    expect read_bills(Pasted {}, danas(text), on(12, 31)).later.bill.month.last == on(4, 7) - 730
  }
}

test "a line stops dating its bill once the family has called it one-time" {
  for line in ["Cruise Nov 1 - Nov 30 $5.00", "Cruise Nov 1 - Dec 1 $5.00"] {
    var later = danas("{line}\n{new_plan}\nCloud Dec 20 - Jan 7 $3.80")
    later.corrections[read_bills(Pasted {}, later, on(12, 31)).later.lines[0].key] = Kind.one_time
    expect forecast(danas(old_plan), later) == 7120
  }
}
