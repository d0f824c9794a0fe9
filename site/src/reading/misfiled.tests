// A monthly line may come after the one-time charges, with no heading of its own.
import ./danas { doubled, events, forecast, read_danas, start }

const fee = "One-time charges\nUpgrade fee $35.00"

test "a plan that's still billed goes on, though it comes after the one-time charges" {
  for dates in ["Dec 8 - Jan 7", ""] {
    reading = read_danas(
      "{fee}\nUnlimited Start {dates} $45.00\nTaxes and fees $4.00",
      earlier: "{start}\nTaxes and fees $4.00",
    )
    expect forecast(reading) == 4900
    expect events(reading) == ["one_time 3500"] and doubled(reading) == []
  }
}

test "a second copy among the one-time charges is one-time" {
  usual = "{start}\nMobile Protect $17.00"
  reading = read_danas("{usual}\nOne-time charges\nMobile Protect $17.00", earlier: usual)
  expect forecast(reading) == 6200 and events(reading) == ["one_time 1700"]
}
