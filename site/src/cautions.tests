import ./reading/both { Line, Pasted, Reading, read_bills }
import ./test_helpers/charges { on, span }
import ./test_helpers/lines { dana }
import ./test_helpers/readings { Periods, overlaps_in, read_dated, warnings }

// A plan's name may look like any kind of line.
table PlanName | text: Str {
  familiar     | "Unlimited"
  unfamiliar   | "Experience"
  add_on       | "Unlimited + Netflix"
  device       | "Phone lease"
  discount     | "Senior discount"
  fee          | "Freedom Pass"
  tax          | "Recovery"
}

type DaysIn = Int where 1 <= it <= 30
type DailyPrice = Int where 1 <= it <= 300

test "whatever its plans are called, an uncredited change is found or else warned of" (
  was: PlanName,
  now: PlanName,
  days_in: DaysIn,
  daily: DailyPrice,
  has_number: Bool,
  has_dates: Bool,
) {
  set_time_limit(120s)
  (heading, place) = if has_number { ("{dana}\n", "Dana's phone") } else { ("", "the account") }

  rest = span(on(3, 8) + days_in, on(4, 7))
  reading = read_dated(
    "{heading}{was.text} One {if has_dates { "Mar 8 - Apr 7" } else { "" }} $45",
    "{heading}{now.text} Two {day_text(rest.first)} - Apr 7 {unsigned(daily * rest.length())}\n"
      + "{now.text} Two {if has_dates { "Apr 8 - May 7" } else { "" }} {unsigned(daily * 31)}",
    :to_april,
  )
  found = overlaps_in(reading)
  expect found.map(it => it.days) == [rest] or warnings(reading).any(it => it.contains(place))
}

// Each warning as far as the bill that it names.
fn missing(earlier: Str, later: Str) -> List<Text> {
  warnings(read_dated(earlier, later, :to_april))
    .map(it => it.trim_prefix("No plan was found for ").cut_text("'s bill").0)
}

const leo = "Leo 555-010-2222"
const partial = "Cloud Apr 20 - May 7 $3"

test "each bill that lacks the phone's plan is named, whichever one has the partial month" {
  expect missing("{dana}\nZing $45", "{dana}\n{partial}\n{partial}")
    == ["Dana's phone on last month", "Dana's phone on this month"]
  expect missing("{dana}\nUnlimited Mar 20 - Apr 7 $30", "{dana}\nZing $45")
    == ["Dana's phone on this month"]
}

test "neither another phone's plan nor a plan's credit is this phone's plan" {
  later = "{dana}\n{partial}\nUnlimited Apr 20 - May 7 -$27\n{leo}\nUnlimited $45"
  expect missing("{dana}\nUnlimited $45", later) == ["Dana's phone on this month"]
}

test "a phone is on a bill even if its only line was taken for a heading" {
  expect missing("555-010-4417 Experience More $45", "{dana}\nUnlimited Apr 20 - May 7 $39").size
    == 1
}

test "there's no warning for a new phone, for whole months, or where a plan is known" {
  expect missing("{leo}\nUnlimited $45", "{leo}\nUnlimited $45\n{dana}\n{partial}") == []
  expect missing("{dana}\nZing $4", "{dana}\nZap $6\nCloud Apr 20 - May 7 -$3") == []
  for bill in ["Unlimited $90\n{dana}\nZing $4", "{dana}\nUnlimited $0", "{dana}\nUnlimited $45"] {
    expect missing(bill, "{bill}\n{partial}") == []
  }

  expect missing("Zing $4\n{dana}\nUnlimited $45", "{partial}\n{dana}\nUnlimited $45") == []
}

// Corrects each bill's whole month to a plan, and leaves the partial months as they were read.
fn with_plans_named(bill: Pasted, lines: [Line]) -> Pasted {
  var named = bill
  for line in lines.filter(it => not it.charge.is_partial) { named.corrections[line.key] = :plan }
  named
}

test "once its plans are named, a change is billed twice just if it wasn't credited" (
  was: PlanName,
  now: PlanName,
  days_in: DaysIn,
  is_credited: Bool,
) {
  set_time_limit(120s)
  rest = span(on(3, 8) + days_in, on(4, 7))
  days = "{day_text(rest.first)} - Apr 7"
  earlier = Pasted { text: "{Periods.to_april.earlier}\n{dana}\n{was.text} One $31" }
  later = Pasted {
    text: "{Periods.to_april.later}\n{dana}\n{now.text} Two $62\n"
      + "{now.text} Two {days} ${2 * rest.length()}\n"
      + if is_credited { "{was.text} One {days} -${rest.length()}" } else { "" },
  }

  guessed = read_bills(earlier, later, on(5, 1))
  reading = read_bills(
    with_plans_named(earlier, guessed.earlier.lines),
    with_plans_named(later, guessed.later.lines),
    on(5, 1),
  )
  found = overlaps_in(reading).map(it => it.days)
  expect warnings(reading) == [] and found == if is_credited { [] } else { [rest] }
}

type Unitemized = Int where -3 <= it <= 3

test "there's a warning just when this month has a total that its charges don't match" (
  earlier_extra: Unitemized?,
  later_extra: Unitemized?,
) {
  bills = [earlier_extra, later_extra].map(extra => {
    total = if extra is some(cents) { "Total due {unsigned(4500 + cents)}" } else { "" }
    "{dana}\nUnlimited $45\n{total}"
  })

  found = warnings(read_dated(bills[0], bills[1], :to_april))
  if later_extra is some(cents) and cents != 0 {
    expect found.size == 1
      and found[0].contains("$45.00")
      and found[0].contains(unsigned(4500 + cents))
  } else {
    expect found == []
  }
}

fn about_second_plans(reading: Reading) -> List<Text> {
  warnings(reading).filter(it => it.contains("may be a second plan"))
}

// A few cents either side of $25 for 30 days.
type Margin = Int where -3 <= it <= 3
type Length = Int where 1 <= it <= 27
type Place = with_the_plan | among_fees | on_another_phone

test "an add-on's partial month is warned of just if it costs a plan's price on a plan's days" (
  offset: DaysIn,
  length: Length,
  margin: Margin,
  is_last_months: Bool,
  place: Place,
) {
  set_time_limit(120s)

  // The only plan is last month's, from Mar 8 to Apr 7.
  days = span(on(3, 20) + offset, on(3, 20) + offset + length - 1)
  cents = 2500 * length / 30 + margin
  heading = match place {
    :with_the_plan => ""
    :among_fees => "One-time charges"
    :on_another_phone => leo
  }

  line =
    "{heading}\nPremium + Netflix {day_text(days.first)} - {day_text(days.last)} {unsigned(cents)}"
  (before, after) = if is_last_months { (line, "") } else { ("", line) }
  found = about_second_plans(
    read_dated("{dana}\nUnlimited $45\n{before}", "{dana}\nState tax $4\n{after}", :to_april)
  )
  if cents * 30 >= 2500 * length and days.first <= on(4, 7) and place != :on_another_phone {
    expect found.size == 1 and found[0].starts_with("Premium + Netflix")
    expect found[0].contains("Dana's phone")
      and found[0].contains(if is_last_months { "last month's" } else { "this month's" })
  } else {
    expect found == []
  }
}

test "a whole month, a credit, a fee or what isn't a plan is no second plan" {
  usual = "{dana}\nUnlimited $45"
  for line in [
    "Premium + Netflix Apr 8 - May 7 $65",
    "Premium + Netflix Apr 20 - May 7 -$39",
    "TravelPass Apr 20 - Apr 22 $36",
    "Cruise Apr 20 - Apr 22 $36",
  ] {
    expect warnings(read_dated(usual, "{usual}\n{line}", :to_april)) == []
  }

  ruled_out = read_bills(
    Pasted { text: "{Periods.to_april.earlier}\n{usual}" },
    Pasted {
      text: "{Periods.to_april.later}\n{usual}\nPlus Apr 20 - May 7 $39\nPlus Apr 8 - May 7 $65",
    },
    on(5, 1),
    not_plans: Set.of([plan_key("(555) 010-4417", "Plus")]),
  )
  expect ruled_out.later.bill.charges[1].kind == :add_on and warnings(ruled_out) == []
}
