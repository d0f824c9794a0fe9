// Some bills write 11/20/26 as 11-20-26, which looks a little like a phone's number or a span.
import ../double_billing { overlaps }
import ./danas { forecast, read_danas }

test "the days that are disputed are the ones that the hyphenated dates give" {
  reading = read_danas(
    "Unlimited Plus 11-20-26 - 12-07-26 $39.00\nUnlimited Plus 12-08-2026 to 01-07-2027 $65.00"
  )
  charges = reading.earlier.bill.charges + reading.later.bill.charges
  expect overlaps(charges).map(it => "{it.days.text()} {it.overcharge(charges)}")
    == ["Nov 20 – Dec 7 2700"]
  expect forecast(reading) == 6500
}
