import ./danas { doubled, events, forecast, read_danas, start }

test "a credit for a plan's old price doesn't end it at its new one" {
  lines = ["Unlimited $31", "Unlimited Dec 20 - Jan 7 -$19", "Unlimited Dec 20 - Jan 7 $38"]
  for in_order in [lines.join("\n"), lines.reversed().join("\n")] {
    reading = read_danas(in_order, earlier: "Unlimited $31")
    expect forecast(reading) == 6200 and doubled(reading) == []
  }
}

test "a plan or an add-on goes on once a second copy of it is refunded" {
  usual = "{start}\nMobile Protect $17"
  refunds = "Unlimited Start refund -$45\nMobile Protect Dec 8 - Jan 7 -$17"
  reading = read_danas("{usual}\n{usual}\n{refunds}", earlier: usual)
  expect forecast(reading) == 6200 and events(reading) == [] and doubled(reading) == []
}

test "a plan goes on once a change that was made by mistake is refunded" {
  reading =
    read_danas("{start}\nUnlimited Plus Dec 20 - Jan 7 $38\nUnlimited Plus Dec 20 - Jan 7 -$38")
  expect forecast(reading) == 4500 and events(reading) == []
}

test "a phone's only plan goes on after a month's refund that has no dates" {
  expect forecast(read_danas("{start}\nUnlimited Start refund -$45")) == 4500
}
