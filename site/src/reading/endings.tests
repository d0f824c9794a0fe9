import ../test_helpers/lines { start }
import ../test_helpers/readings { events, forecast, read_danas }

test "a plan that's paid through the month's last day goes on" {
  reading = read_danas("Unlimited Start through Dec 7 $45", "Unlimited Start through Jan 7 $45")
  expect forecast(reading) == 4500
}

table Dating | last_month: Str       | this_month: Str {
  undated    | ""                    | ""
  span       | "Nov 8 - Dec 7"       | "Dec 8 - Jan 7"
  in_words   | "Nov 8 through Dec 7" | "Dec 8 through Jan 7"
  through    | "through Dec 7"       | "through Jan 7"
  thru       | "(thru 12/7/26)"      | "(thru 1/7/27)"
}

test "however a bill dates its monthly lines, they go on, and only what's ending drops out" {
  lines = "Unlimited Start DATES $45\nCloud DATES $6\nAutoPay discount DATES -$5\n"
    + "Welcome promo ends Jan 7 -$10\nLoyalty discount through Mar 7 -$2"
  for dating in Dating.all {
    reading = read_danas(
      lines.replace("DATES", dating.last_month),
      lines.replace("DATES", dating.this_month),
    )
    expect forecast(reading) == 4400 and events(reading) == []
  }
}

test "a discount that runs through the month's last day ends, if the plans aren't dated that way" {
  lines = "{start}\nWelcome promo through Jan 7 -$10"
  expect forecast(read_danas(lines, lines)) == 4500
}
