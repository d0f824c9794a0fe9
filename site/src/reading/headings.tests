import ./danas { events, forecast, read_danas, start }

const monthly = "Monthly charges\n{start}"

test "a fee isn't monthly for being under a heading that's worded differently" {
  for heading in ["One-time charges and adjustments", "Additional charges"] {
    expect forecast(read_danas("{monthly}\n{heading}\nScreen repair $99", earlier: monthly)) == 4500
  }
}

test "nor is a plan one-time for that" {
  reading = read_danas("One-time charges\nScreen repair $99\nMonthly service\n{start}")
  expect forecast(reading) == 4500 and events(reading) == ["one_time 9900"]
}

test "something new and unfamiliar isn't a monthly tax for coming after the taxes" {
  usual = "{start}\nTaxes and fees\nState tax $4\nMCTD $1"
  reading = read_danas("{usual}\nReturned check fee $30", earlier: usual)
  expect forecast(reading) == 5000 and events(reading) == ["unclear 3000"]
}
