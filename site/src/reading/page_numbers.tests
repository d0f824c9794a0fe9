// A PDF's text brings its page numbers with it, and "1 of 2" looks like a count of payments.
import ./danas { doubled, forecast, read_danas, start }

const new_plan = "Unlimited Plus Dec 20 - Jan 7 $39.84"

test "a page number below a new plan doesn't hide its doubled days" {
  reading = read_danas("{start}\n{new_plan}\n1 of 2\nTotal due $84.84")
  expect doubled(reading) == ["Dec 20 – Jan 7"] and forecast(reading) == 6500
}

test "it doesn't make a fee monthly, or end a plan or an add-on" {
  expect forecast(read_danas("{start}\nActivation fee $35.00\n1 of 2")) == 4500

  protect = "Mobile Protect $17.00"
  for later in ["{start}\n2 of 2\n{protect}", "{start}\n{protect}\n2 of 2"] {
    expect forecast(read_danas(later, earlier: "{start}\n{protect}")) == 6200
  }
}

test "a count below a device's payment still counts it" {
  lines = "{start}\nPixel 9 payment $30.00"
  expect forecast(read_danas("{lines}\n24 of 24", earlier: "{lines}\n23 of 24")) == 4500
}
