import ./danas { forecast, read_danas, start }

test "a plan that's paid through the month's last day goes on" {
  reading =
    read_danas("Unlimited Start through Jan 7 $45", earlier: "Unlimited Start through Dec 7 $45")
  expect forecast(reading) == 4500
}
