// A bill may give the dates of the one before it, or of the one after.
import ../days { Span, month_starting, months_after }
import ../test_helpers/carriers { written }
import ../test_helpers/charges { on }
import ../test_helpers/lines { dana, december, new_plan, november, start }
import ../test_helpers/readings { doubled, forecast, read_texts }
import ./both { Reading }

const danas_plan = "{dana}\n{start}"

fn months(reading: Reading) -> List<Text> {
  [reading.earlier.bill.month.text(), reading.later.bill.month.text()]
}

fn expect_the_change(reading: Reading) {
  expect months(reading) == ["Nov 8 – Dec 7", "Dec 8 – Jan 7"]
  expect doubled(reading) == ["Dec 20 – Jan 7"] and forecast(reading) == 6500
}

test "another bill's dates above the billing period don't hide doubled days" {
  (words, on_novembers, on_decembers) = each(
    ("Previous bill", "Oct 8 - Nov 7, 2026", "Nov 8 - Dec 7, 2026"),
    ("Last billing period", "Oct 8 - Nov 7, 2026", "Nov 8 - Dec 7, 2026"),
    ("Next billing period", "Dec 8, 2026 - Jan 7, 2027", "Jan 8 - Feb 7, 2027"),
  )
  expect_the_change(
    read_texts(
      "{words} {on_novembers}\n{november}\n{danas_plan}\nTotal due $45.00",
      "{words} {on_decembers}\n{december}\n{danas_plan}\n{new_plan}\nTotal due $84.84",
    )
  )
}

test "nor do they make any up" {
  reading = read_texts(
    "{november}\n{danas_plan}",
    "Previous bill Nov 8 - Dec 7, 2026\n{december}\n{danas_plan}",
  )
  expect doubled(reading) == []
}

table Which | text: Str  | months_on: Int {
  previous  | "Previous" | -1
  prior     | "Prior"    | -1
  last      | "Last"     | -1
  next      | "Next"     | 1
}

table Form    | text: Str {
  bill        | "WHICH bill DATES"
  period      | "WHICH billing period: DATES"
  cycle       | "Your WHICH cycle runs DATES"
  statement   | "WHICH month's statement DATES"
  invoice     | "WHICH invoice, issued Nov 9, for DATES"
  service     | "WHICH service dates\nDATES"
  of_the_bill | "Service dates for WHICH bill DATES"
  afterward   | "Billing period DATES (WHICH bill)"
  in_brackets | "Billing period (WHICH) DATES"
  dates_first | "DATES WHICH statement"
}

table Heading | text: Str {
  period      | "Billing period DATES"
  bare        | "Harbor DATES"
  since       | "Activity since your last bill DATES"
  beside      | "Billing period DATES   Next bill date Feb 9"
  after       | "Last bill date Nov 9   Billing period DATES"
  continued   | "Billing period DATES, continued on next page"
}

type Place = Int where 0 <= it <= 3

data Aside { which: Which, form: Form, place: Place, has_shared_ends: Bool }

// The bill whose month begins so many months after Nov 8.
fn printed(number: Int, heading: Heading, aside: Aside?, charges: Str) -> Text {
  own = month_starting(months_after(on(11, 8), number))
  var lines: List<Text> = [heading.text.replace("DATES", written(own)), danas_plan, charges]
  if aside is some(it) {
    other = month_starting(months_after(own.first, it.which.months_on))
    days = Span { ..other, last: other.last + if it.has_shared_ends { 1 } else { 0 } }
    lines.insert(
      it.place,
      it.form.text.replace("WHICH", it.which.text).replace("DATES", written(days)),
    )
  }

  lines.join("\n")
}

test "wherever and however a bill gives another's dates, its own month and doubled days are the same" (
  heading: Heading,
  on_novembers: Aside?,
  on_decembers: Aside?,
) {
  set_time_limit(120s)
  expect_the_change(
    read_texts(printed(0, heading, on_novembers, ""), printed(1, heading, on_decembers, new_plan))
  )
}

test "such dates don't set the month from a line with an amount either" {
  (line, heading) = (
    each("Last billing period Nov 8 - Dec 7, 2026 $45", "Next bill Jan 8 - Feb 7, 2027 $65"),
    each(december, ""),
  )
  reading = read_texts("{november}\n{danas_plan}", "{line}\n{heading}\n{danas_plan}\n{new_plan}")
  expect months(reading) == ["Nov 8 – Dec 7", "Dec 8 – Jan 7"]
  expect doubled(reading) == ["Dec 20 – Jan 7"]
}

test "a plan's charge for some of the last bill's days keeps those days" {
  late = "Unlimited Plus (previous billing period) Nov 20 - Dec 7 $39\nUnlimited Plus $65"
  reading = read_texts("{november}\n{danas_plan}", "{dana}\n{late}\n{december}")
  expect doubled(reading) == ["Nov 20 – Dec 7"] and forecast(reading) == 6500
}
