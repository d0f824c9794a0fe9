import ../test_helpers/lines { dana, december, november, start }
import ../test_helpers/readings { compared, events, forecast, read_texts, warnings }
import ./both { Reading }

// Each bill begins with a summary of the account.
fn with_summaries(earlier: Str, later: Str, total: Str) -> Reading {
  read_texts(
    "{earlier}\n{november}\n{dana}\n{start}\nTotal due $45.00",
    "{later}\n{december}\n{dana}\n{start}\nTotal due {total}",
  )
}

test "a balance that's the same each month is no monthly charge" {
  paid_up = "Prior balance $45.00\nPayments -$45.00"
  expect forecast(with_summaries(paid_up, paid_up, "$45.00")) == 4500
}

test "a late fee is a fee, though it says what it's for" {
  reading = with_summaries("", "Past due balance $45\nLate fee on past due balance $7", "$97.00")
  expect events(reading) == ["balance 4500", "one_time 700"]
}

test "the amount that was financed or saved isn't the amount that's due" {
  for line in ["Total amount financed $999.00", "Total amount saved $20.00"] {
    expect with_summaries("", line, "$45.00").later.bill.total == 4500
  }
}

test "last month's total is a balance, which its payment settles" {
  usual = "{dana}\n{start}"
  earlier = "{november}\n{usual}\nTotal $45.00"
  for owed in ["Previous amount due", "Previous total", "Last month's total"] {
    paid = read_texts(
      earlier,
      "{owed} $45.00\nPayment received -$45.00\n{december}\n{usual}\nTotal $45.00",
    )
    expect paid.later.bill.total == 4500 and events(paid) == []
    unpaid = read_texts(earlier, "{owed} $45.00\n{december}\n{usual}\nTotal due $90.00")
    expect unpaid.later.bill.total == 9000 and events(unpaid) == ["balance 4500"]
    for reading in [paid, unpaid] {
      comparison = compared(reading)
      expect warnings(reading) == [] and comparison.remainder == 0
      expect forecast(reading) == 4500
    }
  }
}

table Owed    | text: Str {
  previous    | "Previous balance"
  prior       | "Prior balance"
  opening     | "Opening balance"
  brought     | "Balance brought forward"
  bill        | "Previous bill"
  due         | "Previous amount due"
  prior_due   | "Prior amount due"
  total       | "Previous total"
  prior_total | "Prior bill total"
  balance_due | "Previous balance due"
  last_total  | "Last month's total"
  last_due    | "Last month’s amount due"
  total_last  | "Total due last month"
  total_of    | "Total of previous bill"
}

table LateFee | text: Str {
  plain       | "Late fee"
  past_due    | "Late fee on past due balance"
  unpaid      | "Late payment charge on unpaid balance"
  last_bill   | "Late charge for last bill"
  amount_due  | "Late fee on previous amount due"
}

type Unpaid = Int where 0 <= it <= 45

test "however it's worded, what's unpaid is a balance, a late fee is a fee, and neither is forecast" (
  owed: Owed,
  unpaid: Unpaid,
  fee: LateFee?,
) {
  paid = if unpaid == 45 { "" } else { "Payment received -${45 - unpaid}" }
  (fee_line, fee_price) = if fee is some(late) { ("{late.text} $7", 7) } else { ("", 0) }
  reading = with_summaries(
    "{owed.text} $45\nPayment received -$45",
    "{owed.text} $45\n{paid}\n{fee_line}",
    "${45 + unpaid + fee_price}",
  )
  expected =
    ["balance {unpaid * 100}", "one_time {fee_price * 100}"].filter(it => not it.ends_with(" 0"))
  expect events(reading).sorted() == expected and reading.later.bill.unitemized() == 0
  expect forecast(reading) == 4500
}

test "an earlier total counts once, whatever other line gives the same balance" {
  (total, other) = (each("Previous total", "Last month's amount due"), each(Owed.all).text)
  for (first, second) in [(total, other), (other, total)] {
    reading = with_summaries("", "{first} $45\nPayment received -$25\n{second} $45", "$65")
    expect events(reading) == ["balance 2000"] and reading.later.bill.unitemized() == 0
  }
}

test "a total that only mentions an earlier time is no balance" {
  for line in [
    "Total due prior to Jan 28 $45",
    "Total including previous balance $45",
    "Total before previous balance $45",
    "Total saved last month $20",
    "Total change from last month $0.50",
  ] {
    reading = with_summaries("", line, "$45")
    expect events(reading) == [] and reading.later.bill.total == 4500
  }
}
