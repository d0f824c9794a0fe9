import ../days { date_of, day_text }
import ../test_helpers/charges { on }
import ../test_helpers/lines { plus, start }
import ../test_helpers/readings { doubled, events, forecast, read_danas, read_texts }
import ./rows { read_rows }

test "a fee or a payment that's dated 12/18 isn't the 12th of 18" {
  for lines in [
    "Activation fee 12/18 $35.00",
    "Screen repair\n12/24\n$99.00",
    "Previous balance $45.00\nPayment received 12/18 -$45.00",
    "TravelPass, 3 of 5 days $36.00",
  ] {
    expect forecast(read_danas(start, "{start}\n{lines}")) == 4500
  }
}

test "nor is a plan's partial month a device payment" {
  for (partial, days) in [
    ("Unlimited Plus prorated from 11/24 $30.33", "Nov 24 – Dec 7"),
    ("Unlimited Plus Nov 20 - Dec 7 (18 of 30 days) $39.00", "Nov 20 – Dec 7"),
  ] {
    expect doubled(read_danas(start, "{partial}\n{plus}")) == [days]
  }
}

test "on any day of the two bills, a date means the same in figures as in words" {
  set_time_limit(120s)
  for day in on(11, 8)..=on(12, 31) {
    for lines in [
      "Activation fee DATE $35.00",
      "Screen repair\nDATE\n$99.00",
      "Insurance claim DATE $99.00",
      "Promo adjustment DATE -$30.00",
      "Previous balance $45.00\nPayment DATE -$45.00",
      "Unlimited Plus prorated from DATE $30.00",
    ] {
      [in_words, in_figures] = [day_text(day), "{date_of(day).month}/{date_of(day).day}"].map(
        date => {
          reading = read_danas(start, "{start}\n{lines.replace("DATE", date)}")
          (forecast(reading), doubled(reading), events(reading))
        }
      ) else panic("two dates were given")
      expect in_figures == in_words
    }
  }
}

test "a series' count means the same with a slash as with words" {
  for number in 1..24 {
    for line in ["Pixel 9 COUNT $30.00", "Trade-in credit COUNT -$20.00"] {
      (was, now) = (line.replace("COUNT", "{number}/24"), line.replace("COUNT", "{number + 1}/24"))
      reading = read_danas(was, now)
      expect reading.earlier.bill.charges[0].installment?.number == number
      expect reading.later.bill.charges[0].installment?.number == number + 1
    }
  }
}

test "a count on just one bill stays a count if it's a payment's, or is no date of that season" {
  for line in [
    "Pixel 9 payment 12/24 $30.00",
    "Pixel 9 $30.00\nPayment 1/24",
    "Pixel 9 3/24 $30.00",
  ] {
    expect forecast(read_danas(start, "{start}\n{line}")) == 7500
  }
}

test "a fee or a payment on the same day of each month is no series" {
  lines = "{start}\nPrevious balance $45.00\nPayment MONTH/18 -$45.00\nLate fee MONTH/24 $7.00"
  expect forecast(read_danas(lines.replace("MONTH", "11"), lines.replace("MONTH", "12"))) == 4500
}

table Piece  | text: Str {
  name       | "Mom"
  phone      | "Marcus 555-010-8230 $45"
  plan       | "Unlimited Start $45"
  unfamiliar | "Zing $30"
  heading    | "Monthly charges $75"
  balance    | "Previous balance $20"
  payment    | "AutoPay -$20"
  total      | "Total due $75"
  page       | "1 of 2"
  date       | "12/24"
}

// Step 4 finds a row's line by its position, which takes this.
test "a bill has one line for each row with an amount, in order, whatever its counts turn out to be" (
  drawn: List<Piece>,
) {
  set_time_limit(120s)
  text = drawn.map(it => it.text).join("\n")
  lines = read_texts(text, text).later.lines
  expect lines.map(it => it.charge.amount) == read_rows(text).filter_map(it => it.amount)
}
