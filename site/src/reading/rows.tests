import ../bill { Installment }

fn labels_and_amounts(text: Str) -> List<(Text, Int?)> {
  read_rows(text).map(row => (row.label, row.amount.map(amount => Int(amount))))
}

test "a row's figures are taken out of its label" {
  row = read_rows("Unlimited Plus (partial month, Feb 20 – Mar 7) ....... $51.43")[0]
  expect row.label == "Unlimited Plus (partial month)" and row.amount == 5143
  expect row.span?.from.day == 20 and row.span?.to.day == 7
}

test "the charge is the last amount that isn't in a remark" {
  row = read_rows("iPhone 15 payment (14 of 36, $611.10 remaining) $27.78 ($0 APR)")[0]
  expect row.label == "iPhone 15 payment" and row.amount == 2778
  expect row.count?.installment == Installment { number: 14, out_of: 36 }
  expect labels_and_amounts("Day pass 3 @ $12.00 $36.00") == [("Day pass 3 @", 3600)]
}

test "cells on lines of their own are put back together" {
  text = "Unlimited Start\n\nMar 8 - Apr 7\n$70.00/mo\nCloud\n$5.99\n$75.99"
  expect labels_and_amounts(text) == [("Unlimited Start", 7000), ("Cloud", 599), ("", 7599)]
  expect read_rows("Zoë\n555-010-1234") == [Row { label: "Zoë", phone: "(555) 010-1234" }]
}

test "a price by the month or in cents alone is still a charge" {
  expect labels_and_amounts("Unlimited $45/Month\nCloud $.99")
    == [("Unlimited", 4500), ("Cloud", 99)]
}

type Price = Int where 1 <= it <= 200

test "any price reads the same with or without its leading zero, or a unit of a month" (
  cents: Price,
) {
  written = "${cents / 100}.{(cents % 100).zero_pad(2)}"
  for price in [written, written.replace("$0.", "$.")] {
    for unit in ["", "/mo", "/Mo.", "/MO", "/month", "/Month", "/MONTH", "/monthly"] {
      expect labels_and_amounts("Talk/mobile data {price}{unit}") == [("Talk/mobile data", cents)]
    }

    expect labels_and_amounts("Data {price}/day") == [("Data /day", none)]
  }
}

test "a loose dash is a minus sign only before a credit" {
  expect labels_and_amounts("Plan - $70.00\nAutoPay discount - $10.00\nPlan-$5.00\nGift\t−$2.00")
    == [("Plan", 7000), ("AutoPay discount", -1000), ("Plan", 500), ("Gift", -200)]
}

test "an amount in a sentence is marked as prose" {
  expect read_rows("Get $200 off a new tablet today")[0].is_prose
  expect not read_rows("$70.00 Unlimited Start for one line")[0].is_prose
}

test "any text can be read" (text: Text) { expect read_rows(text).size <= text.lines().size }
