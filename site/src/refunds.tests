import ./test_helpers/lines { start }
import ./test_helpers/readings { read_danas }

// The amounts of the credits that the family could press.
fn offered(earlier: Str, lines: Str) -> List<Cents> {
  refunds = refunds_on(read_danas(earlier, "{start}\n{lines}").later)
  refunds.filter(it => not it.is_for_a_plans_days()).map(it => it.amount())
}

test "any credit that comes once is offered, on any phone" {
  for line in [
    "Courtesy credit -$5",
    "Zing -$5",
    "Loyalty credit -$5",
    "Tax refund -$5",
    "Unlimited Start refund -$5",
    "Mobile Protect Dec 20 - Jan 7 -$5",
    "One-time charges\nLoyalty discount -$5",
    "Zoe 555-010-6652\nGoodwill adjustment -$5",
    "Account charges\nCourtesy credit -$5",
    "Trade-in credit, 15 of 36 -$5\nTrade-in credit, 16 of 36 -$5",
  ] {
    expect (line, offered(start, line)) == (line, [500])
  }
}

test "a payment, a balance, a monthly discount and a plan's dated credit aren't" {
  for line in [
    "Previous balance $45\nPayment received -$45",
    "Previous balance $45\nPayment received -$40",
    "Previous balance -$5",
    "Loyalty discount, monthly -$5",
    "Loyalty discount Dec 20 - Jan 7 -$5",
    "Welcome promo, 12 of 12 -$5",
    "Unlimited Start Nov 20 - Dec 7 -$5",
  ] {
    expect (line, offered(start, line)) == (line, [])
  }

  expect offered("{start}\nAutoPay discount -$5", "AutoPay discount -$5") == []
}

test "each copy of a credit has its own key, which changes with its line" {
  lines = [
    "Courtesy credit -$5", "Courtesy credit -$5", "Courtesy credit -$6", "Goodwill credit -$5",
    "Courtesy credit Dec 8 - Dec 9 -$5", "Zoe 555-010-6652\nCourtesy credit -$5",
  ]
  expect Set.of(refunds_on(read_danas(start, lines.join("\n")).later).map(it => it.key)).size == 6
}

test "a plan's refund for a past month is its dated credit, even if last month's bill had one too" {
  earlier = "{start}\nUnlimited Start Oct 8 - Nov 7 -$15.50"
  refunds = refunds_on(read_danas(earlier, "{start}\nUnlimited Start Nov 8 - Dec 7 -$15.50").later)
  expect refunds.map(it => (it.is_for_a_plans_days(), it.amount())) == [(true, 1550)]

  // With no dates, or a discount's words, it does come every month.
  for line in ["Unlimited Start -$5", "Loyalty discount Nov 8 - Dec 7 -$5"] {
    expect refunds_on(read_danas("{start}\n{line}", "{start}\n{line}").later) == []
  }
}
