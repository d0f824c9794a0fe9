import ./danas { doubled, forecast, read_danas, start }

test "a fee or a payment that's dated 12/18 isn't the 12th of 18" {
  for lines in [
    "Activation fee 12/18 $35.00",
    "Screen repair\n12/24\n$99.00",
    "Previous balance $45.00\nPayment received 12/18 -$45.00",
    "TravelPass, 3 of 5 days $36.00",
  ] {
    expect forecast(read_danas("{start}\n{lines}")) == 4500
  }
}

test "nor is a plan's partial month a device payment" {
  for (partial, days) in [
    ("Unlimited Plus prorated from 11/24 $30.33", "Nov 24 – Dec 7"),
    ("Unlimited Plus Nov 20 - Dec 7 (18 of 30 days) $39.00", "Nov 20 – Dec 7"),
  ] {
    expect doubled(read_danas("{partial}\nUnlimited Plus $65.00")) == [days]
  }
}
