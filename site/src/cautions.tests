import ./comparison { compare }
import ./double_billing { overlaps }
import ./helpers { on, span }
import ./reading/both { Pasted, Reading, read_bills }

fn read(earlier: Str, later: Str) -> Reading {
  read_bills(
    Pasted { text: "Period Mar 8 - Apr 7, 2026\n{earlier}" },
    Pasted { text: "Period Apr 8 - May 7, 2026\n{later}" },
    on(5, 1),
  )
}

fn warnings(reading: Reading) -> List<Text> {
  comparison = compare(reading.earlier.bill, reading.later.bill)
  cautions(comparison, People { owners: reading.owners }, reading.are_dates_assumed)
}

// A plan's name may look like any kind of line.
table PlanName | text: Str {
  familiar     | "Unlimited"
  unfamiliar   | "Experience"
  add_on       | "Unlimited + Netflix"
  device       | "Phone lease"
  discount     | "Senior discount"
  fee          | "Freedom Pass"
  tax          | "Recovery"
}

type DaysIn = Int where 1 <= it <= 30
type DailyPrice = Int where 1 <= it <= 300

test "whatever its plans are called, an uncredited change is found or else warned of" (
  was: PlanName,
  now: PlanName,
  days_in: DaysIn,
  daily: DailyPrice,
  has_number: Bool,
  has_dates: Bool,
) {
  set_time_limit(120s)
  (heading, place) = if has_number {
    ("Dana 555-010-4417\n", "Dana's phone")
  } else {
    ("", "the account")
  }

  rest = span(on(3, 8) + days_in, on(4, 7))
  reading = read(
    "{heading}{was.text} One {if has_dates { "Mar 8 - Apr 7" } else { "" }} $45",
    "{heading}{now.text} Two {rest.text()}, 2026 {unsigned(daily * rest.length())}\n"
      + "{now.text} Two {if has_dates { "Apr 8 - May 7" } else { "" }} {unsigned(daily * 31)}",
  )
  found = overlaps(reading.earlier.bill.charges + reading.later.bill.charges)
  expect found.map(it => it.days) == [rest] or warnings(reading).any(it => it.contains(place))
}
