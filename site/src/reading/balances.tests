import ./danas { december, events, forecast, november, read_texts, start }
import ./both { Reading }

// Each bill begins with a summary of the account.
fn with_summaries(earlier: Str, later: Str, total: Str) -> Reading {
  read_texts(
    "{earlier}\n{november}\nDana 555-010-4417\n{start}\nTotal due $45.00",
    "{later}\n{december}\nDana 555-010-4417\n{start}\nTotal due {total}",
  )
}

test "a balance that's the same each month is no monthly charge" {
  paid_up = "Prior balance $45.00\nPayments -$45.00"
  expect forecast(with_summaries(paid_up, paid_up, "$45.00")) == 4500
}

test "a late fee is a fee, though it says what it's for" {
  reading = with_summaries("", "Past due balance $45\nLate fee on past due balance $7", "$97.00")
  expect events(reading) == ["balance 4500", "one_time 700"]
}

test "the amount that was financed or saved isn't the amount that's due" {
  for line in ["Total amount financed $999.00", "Total amount saved $20.00"] {
    expect with_summaries("", line, "$45.00").later.bill.total == 4500
  }
}
