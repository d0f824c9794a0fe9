// Whole bills, made up in the manner of large carriers and of people who type their own.
import ../double_billing { overlaps }
import ../forecast { likely_total }
import ../test_helpers/readings { compared, read_texts }

// Each change with its phone, and then the figures that sum the comparison up.
fn findings(earlier: Str, later: Str) -> List<Text> {
  reading = read_texts(earlier, later)
  found = compared(reading)
  var lines = found.changes.map(it => "{it.subject().phone} {it.event.name} {it.amount()}")
  lines.append(overlaps(found.charges()).map(it => "twice {it.days.text()}"))
  lines.push(
    "remainder {found.remainder}, next {likely_total(found.later)}, {reading.owners.values().join(" ")}"
  )
  lines
}

const nested_earlier = """
  Account: 123456789-00001
  Invoice: 4567891234
  Billing period: Sep 11 - Oct 10, 2026
  Your October bill is $118.40
  Balance from last bill $0.00
  This month's charges $118.40
  Total due on Nov 2 $118.40
  Jane Doe $118.40
  555-201-3344
  iPhone 14
  Plan $70.00
  5G Start (Oct 11 - Nov 10) $80.00
  Auto Pay and paper-free billing discount -$10.00
  Devices $22.22
  IPHONE 14 128GB MIDNIGHT $22.22
  Payment 20 of 36 ($355.52 remaining)
  Services & perks $17.00
  Northstar Mobile Protect (Oct 11 - Nov 10) $17.00
  Surcharges $5.18
  Fed Universal Service Charge $1.52
  Regulatory Charge $0.16
  Admin & Telco Recovery Charge $3.50
  Taxes & gov fees $4.00
  NY State 911 Fee $1.20
  NY State Sales Tax $2.80
  """

const nested_later = """
  Account: 123456789-00001
  Billing period: Oct 11 - Nov 10, 2026
  Your November bill is $168.08
  Balance from last bill $0.00
  This month's charges $168.08
  Total due on Dec 2 $168.08
  Jane Doe $168.08
  555-201-3344
  iPhone 14
  One-time charges & credits $39.68
  5G Start (Oct 27 - Nov 10) -$38.71
  15 days refunded at $2.58/day
  Unlimited Ultimate (Oct 27 - Nov 10) $43.39
  Upgrade fee $35.00
  Plan $80.00
  Unlimited Ultimate (Nov 11 - Dec 10) $90.00
  Auto Pay and paper-free billing discount -$10.00
  Devices $22.22
  IPHONE 14 128GB MIDNIGHT $22.22
  Payment 21 of 36 ($333.30 remaining)
  Services & perks $17.00
  Northstar Mobile Protect (Nov 11 - Dec 10) $17.00
  Surcharges $5.18
  Fed Universal Service Charge $1.52
  Regulatory Charge $0.16
  Admin & Telco Recovery Charge $3.50
  Taxes & gov fees $4.00
  NY State 911 Fee $1.20
  NY State Sales Tax $2.80
  """

test "a bill with a subtotal on every heading, and notes under its charges" {
  expect findings(nested_earlier, nested_later) == [
    "(555) 201-3344 one_time 3500",
    "(555) 201-3344 plan_changed 1468",
    "remainder 0, next 12840, Jane Doe",
  ]
}

const numbered_earlier = """
  Issue Date: Sep 05, 2026
  Account Number: 287301234567
  Phone, 555.321.9876
  JOHN SMITH
  Monthly charges Sep 06 - Oct 05
  1. N&W Unlimited Starter SL $65.99
  2. Multi-line discount -$5.00
  3. Next Up $6.00
  Company fees & surcharges
  4. Administrative Fee $1.99
  Government fees & taxes
  5. 911 Service Fee $0.50
  Total for 555.321.9876 $69.48
  Total due $69.48
  """

const numbered_later = """
  Issue Date: Oct 05, 2026
  Account Number: 287301234567
  Phone, 555.321.9876
  JOHN SMITH
  Activity since last bill Sep 06 - Oct 05
  1. Changed to N&W Unlimited Extra EL Sep 20 - Oct 05 $40.53
  2. Removed N&W Unlimited Starter SL Sep 20 - Oct 05 -$35.19
  Monthly charges Oct 06 - Nov 05
  3. N&W Unlimited Extra EL $75.99
  4. Multi-line discount -$5.00
  5. Next Up $6.00
  Company fees & surcharges
  6. Administrative Fee $1.99
  Government fees & taxes
  7. 911 Service Fee $0.50
  Total for 555.321.9876 $84.82
  Total due $84.82
  """

test "a bill with numbered rows, and dates on its headings" {
  expect findings(numbered_earlier, numbered_later)
    == ["(555) 321-9876 plan_changed 1534", "remainder 0, next 7948, JOHN SMITH"]

  uncredited = numbered_later.lines().filter(line => not line.contains("Removed")).join("\n")
  expect findings(numbered_earlier, uncredited).has("twice Sep 20 – Oct 5")
}

test "a bill that was typed by hand, with names and no numbers" {
  earlier =
    "Mom:\nUnlimited $45\nInsurance $12.5\nKid\nUnlimited $30\nData used 12.45 GB\nTotal: $87.50"
  later =
    "Mom:\nUnlimited $55\nInsurance $12.5\nKid\nUnlimited $30\nData used 13.45 GB\nTotal: $97.50"
  expect findings(earlier, later) == ["Mom repriced 1000", "remainder 0, next 9750, "]
}

test "the sales tax on a new phone isn't expected again" {
  usual = "Will 555-010-1111 Unlimited $50\nState 911 fee $1\n"
  expect findings(usual, "{usual}Pixel 1 of 36 $20\nSales tax $64").last()
    == "remainder 0, next 7100, "
}
