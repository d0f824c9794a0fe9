// The payment of an earlier bill, however it's worded.
import ./both { Reading }
import ./danas { december, events, forecast, november, read_texts, start }

// Both bills begin with the same summary, and then Dana's plan rises by $4.00.
fn after_summary(summary: Str, unpaid: Int = 0) -> Reading {
  (dana, discount) = ("Dana 555-010-4417", "AutoPay discount -$5.00")
  read_texts(
    "{november}\n{summary}\n{dana}\n{start}\n{discount}\nTotal due ${40 + unpaid}",
    "{december}\n{summary}\n{dana}\nUnlimited Start $49.00\n{discount}\nTotal due ${44 + unpaid}",
  )
}

test "a payment that's the same on both bills isn't forecast as a discount" {
  paid = each("Payments and credits", "Paid by credit card", "AutoPay - Thank you", "AutoPay 12/02")
  reading = after_summary("Previous balance $40.00\n{paid} -$40.00")
  expect forecast(reading) == 4400 and events(reading) == ["repriced 400"]
  expect reading.later.bill.unitemized() == 0
}

test "nor is one that leaves some of the balance unpaid" {
  reading = after_summary("Previous balance $40.00\nPayments and credits -$30.00", unpaid: 10)
  expect forecast(reading) == 4400 and events(reading) == ["repriced 400"]
  expect reading.later.bill.unitemized() == 0
}
