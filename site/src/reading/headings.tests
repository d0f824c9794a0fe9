import random
import ../test_helpers/lines { start }
import ../test_helpers/readings { events, forecast, read_danas }

const monthly = "Monthly charges\n{start}"

test "a fee isn't monthly for being under a heading that's worded differently" {
  for heading in ["One-time charges and adjustments", "Additional charges"] {
    expect forecast(read_danas(monthly, "{monthly}\n{heading}\nScreen repair $99")) == 4500
  }
}

test "nor is a plan one-time for that" {
  reading = read_danas(start, "One-time charges\nScreen repair $99\nMonthly service\n{start}")
  expect forecast(reading) == 4500 and events(reading) == ["one_time 9900"]
}

test "something new and unfamiliar isn't a monthly tax for coming after the taxes" {
  usual = "{start}\nTaxes and fees\nState tax $4\nMCTD $1"
  reading = read_danas(usual, "{usual}\nReturned check fee $30")
  expect forecast(reading) == 5000 and events(reading) == ["unclear 3000"]
}

table Monthly | text: Str {
  charges     | "Monthly charges"
  service     | "Monthly service"
  plans       | "Monthly plan charges"
  recurring   | "Recurring services"
  features    | "Monthly plans & features"
}

table Occasional | text: Str {
  charges        | "One-time charges"
  adjustments    | "One-time charges and adjustments"
  purchases      | "One-Time Purchases"
  period         | "One-time charges this period"
  non_recurring  | "Non-recurring items"
  additional     | "Additional charges"
  bought         | "Purchases"
  third_party    | "Third-party charges"
  activity       | "Activity since last bill"
  miscellaneous  | "Miscellaneous fees and credits"
}

test "however its sections are headed and ordered, a bill's fees stay out and the rest stays in" (
  regular: Monthly,
  occasional: Occasional,
  is_fee_among_taxes: Bool,
  seed: u32,
) {
  (usual, taxes) = ("{regular.text}\n{start}\nZing $6", "Taxes and fees\nState tax $4\nMCTD $1")
  var sections: List<Text> = [
    usual,
    "{occasional.text}\nScreen repair $99\nReferral -$20",
    if is_fee_among_taxes { "{taxes}\nReturned check $30" } else { taxes },
  ]
  var order = random.new(seed)
  order.shuffle(edit sections)
  expect forecast(read_danas("{usual}\n{taxes}", sections.join("\n"))) == 5600
}

test "a heading for fees may give their sum, but a plan isn't a heading for having its words" {
  fees = "One-time charges and adjustments $99\nScreen repair $99"
  expect events(read_danas(monthly, "{monthly}\n{fees}")) == ["one_time 9900"]
  expect forecast(read_danas(start, "Monthly plan $45\nPixel 3 of 24 $45")) == 9000
}
