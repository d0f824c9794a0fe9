// A dash that's set apart from its amount may be a minus, or only a dash.
import ../bill { Charge, Kind }
import ../test_helpers/charges { on }
import ../test_helpers/lines { start }
import ../test_helpers/readings { forecast, read_danas, warnings }
import ./both { Pasted, read_bills }

test "a discount's dash is a minus, and a plan's isn't" {
  lines = "Unlimited Start - $45.00\nLoyalty promo - $5.00\nTotal due $40.00"
  reading = read_danas(lines, lines)
  for bill in [reading.earlier.bill, reading.later.bill] {
    expect bill.charges.map(it => (it.kind, Int(it.amount)))
      == [(Kind.plan, 4500), (Kind.discount, -500)]
    expect bill.total == 4000
  }

  expect forecast(reading) == 4000
  expect warnings(reading) == []
}

fn on_both_bills(line: Str) -> List<Charge> {
  read_danas("{start}\n{line}", "{start}\n{line}").later.bill.charges
}

const dashes: List<Text> = [" - ", " – ", " − ", "- ", " -\t", " Dec 8 - Jan 7 - ", "\n- "]

test "however a discount is worded and spaced, it's read as it is with a minus on its amount" {
  label = each(
    "Loyalty promo",
    "Welcome promotion",
    "AutoPay",
    "Auto pay discount",
    "Paperless billing",
    "Multi-line savings",
    "Free line",
    "Military",
    "Employee offer",
    "20% off",
    "Bundle savings",
    "Trade-in 3 of 24",
    "Device payment promo 3 of 24",
    "Device credit 3 of 24",
    "Netflix on us",
    "Unlimited plan promo (12 months)",
  )
  dash = each(dashes)
  dates = if dash.contains("Dec") { "Dec 8 - Jan 7" } else { "" }
  expected = on_both_bills("{label} {dates} -$5.00")
  expect expected[1].kind == :discount and on_both_bills("{label}{dash}$5.00") == expected
}

test "any other line is read as it is with no dash, even if it has a discount's word" {
  label = each(
    "Magenta Military",
    "Student plan",
    "Loyalty Unlimited",
    "Unlimited Promo Plan",
    "Unlimited Plus (promo)",
    "Unlimited with AutoPay discount",
    "Disney bundle",
    "Sports bundle",
    "Pixel 3 of 24",
    "Pixel promo payment 3 of 24",
    "One-off repair",
    "Trade-in fee",
    "Promo chargeback",
    "Phone pay off",
    "State tax",
    "Zing",
  )
  dash = each(dashes)
  dates = if dash.contains("Dec") { "Dec 8 - Jan 7" } else { "" }
  expect on_both_bills("{label}{dash}$30.00") == on_both_bills("{label} {dates} $30.00")
}

test "the dash follows the family's correction" {
  for (line, kind, amount) in [
    ("Referral - $5", Kind.discount, -500),
    ("Senior 55+ - $40", Kind.plan, 4000),
    ("Loyalty promo - $5", Kind.one_time, -500),
    ("Referral $5", Kind.discount, 500),
    ("Senior 55+ -$40", Kind.plan, -4000),
  ] {
    var later = Pasted { text: line }
    key = read_bills(Pasted {}, later, on(12, 31)).later.lines[0].key
    later.corrections[key] = kind
    corrected = read_bills(Pasted {}, later, on(12, 31)).later.lines[0]
    expect corrected.key == key
      and corrected.charge.kind == kind
      and corrected.charge.amount == amount
  }
}

test "a correction that was saved while the dash was only a dash still holds" {
  var later = Pasted { text: "Loyalty promo - $5" }
  later.corrections["|Loyalty promo|500|1"] = :not_a_charge
  expect read_bills(Pasted {}, later, on(12, 31)).later.bill.charges == []
}
