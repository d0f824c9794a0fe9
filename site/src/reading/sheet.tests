import ../test_helpers/charges { on, span }
import ./calendar { calendars_of }
import ./outline { outline }
import ./period { dating_rows }
import ./rows { read_rows }
import ./sides { Both }

fn sheet(text: Str) -> Sheet {
  placed = outline(read_rows(text), Map())
  read_sheet(placed, calendars_of(Both { earlier: [], later: dating_rows(placed) }, on(3, 1)).later)
}

// Each charge as the end of its phone number, its kind and its amount.
fn charges(text: Str) -> List<Text> {
  counted_items = sheet(text).items.filter(item => item.charge.kind != :not_a_charge)
  counted_items.map(
    it => "{it.charge.phone.last_bytes(4)} {it.charge.kind.name} {it.charge.amount}"
  )
}

test "sections within phones, with their subtotals" {
  text = """
    Bill period Feb 8 - Mar 7, 2026
    Questions? Call 800-555-0199
    Previous balance $120.00
    Payment received - thank you -$120.00
    MAYA CHEN - iPhone 15 (555) 010-1111 $110.00
    Monthly charges $60.00
    Unlimited Start $70.00
    AutoPay discount -$10.00
    One-time charges $50.00
    Screen swap $50.00
    Leo
    555-010-2222
    Unlimited Start $70.00
    Taxes and fees $4.00
    Subtotal $74.00
    Account charges
    Late fee $7.00
    You saved $10.00
    Total due by Mar 28 $191.00
    """
  expect charges(text) == [
    "1111 plan 7000",
    "1111 discount -1000",
    "1111 one_time 5000",
    "2222 plan 7000",
    "2222 tax 400",
    " one_time 700",
  ]
  expect sheet(text).stated_total == 19_100 and sheet(text).period == span(on(2, 8), on(3, 7))
  expect sheet(text).owners.values() == ["MAYA CHEN", "Leo"]
}

test "phones within sections, after a summary" {
  text = """
    Summary
    Plans $80.00
    One-time charges $21.00
    Total due $101.00
    Plans
    (555) 010-1111 Magenta $40.00
    (555) 010-2222 Magenta $40.00
    One-time charges
    (555) 010-1111
    Cloud restore $9.00
    (555) 010-2222
    Hotspot $12.00
    """
  expect charges(text)
    == ["1111 plan 4000", "2222 plan 4000", "1111 one_time 900", "2222 one_time 1200"]
}

test "phones that have no numbers" {
  text = "Line 1: Ana\nUnlimited $50\nLine 2 Unlimited $40\nLeo's phone\nUnlimited $30"
  expect sheet(text).items.map(item => item.charge.phone) == ["Line 1", "Line 2", "Leo's phone"]
  expect sheet(text).owners.values() == ["Ana"]
}

test "a partial month among the one-time charges is still a plan's" {
  charge = sheet("One-time charges\nUnlimited Plus Feb 20 - Mar 7 $51.43").items[0].charge
  expect charge.kind == :plan and charge.is_partial and charge.is_one_time()
}

test "whatever a bill calls one-time is one-time" {
  for label in [
    "Unlimited plan",
    "Cloud",
    "AutoPay discount",
    "Sales tax",
    "Device payment 1 of 2",
    "Xyz",
  ] {
    for text in [
      "{label} (one-time) $5.00",
      "{label} one time -$5.00",
      "One-time charges\n{label} $5.00",
    ] {
      expect sheet(text).items[0].charge.is_one_time()
    }
  }
}

test "an unpaid balance counts once, and only if the total includes it" {
  parts = "Previous balance $90.00\nPayment -$60.00\n"
  expect charges(parts) == [" balance 9000", " balance -6000"]
  expect charges("{parts}Past due $30.00") == [" balance 3000"]
  expect charges("{parts}Total current charges $0.00") == []
}

test "a phone's own total isn't the bill's" {
  phones = "555-010-1111\nUnlimited $50\nTotal $50\n555-010-2222\nUnlimited $40\nTotal $40"
  expect sheet(phones).stated_total is none
  expect sheet("{phones}\nTotal $90").stated_total == 9000
}

test "two equal lump sums are both charges" {
  expect charges("Taxes $2.00\nSurcharges $2.00") == [" tax 200", " tax 200"]
}

test "a month that ends on the date it began leaves that day to the next" {
  found = sheet("Period Feb 8 - Mar 8\nUnlimited Feb 20 - Mar 8 $40.00")
  expect found.period == span(on(2, 8), on(3, 7))
  expect found.items[0].charge.days == span(on(2, 20), on(3, 7))
}

test "a charge that only has its heading's dates isn't the billing period" {
  text = "Feb 8 - Mar 7\nMonthly charges Mar 8 - Apr 7\nPaper bill $2.00"
  expect sheet(text).period == span(on(2, 8), on(3, 7))
}
