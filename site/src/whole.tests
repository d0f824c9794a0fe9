// Takes generated bills from their text to everything that the page shows.
import ./cautions { cautions }
import ./comparison { compare }
import ./ledger { entries_of }
import ./marks { Mark, parts_of }
import ./money { dollars }
import ./next_bill { adjustments, expected_charges, milestones }
import ./people { People }
import ./questions { questions }
import ./reading/both { Reading }
import ./summary { explanation }
import ./test_helpers/charges { on }
import ./test_helpers/readings { forecast, read_texts }
import ./waterfall { scale_for, steps_by_person, steps_of }

table Label       | text: Str {
  old_plan        | "Unlimited Start"
  new_plan        | "Unlimited Plus"
  partial_plan    | "Unlimited Plus (prorated)"
  unnamed_credit  | "Credit for unused days"
  add_on          | "Cloud storage"
  device          | "Pixel 23 of 24"
  last_device     | "Pixel 24 of 24"
  discount        | "Loyalty discount"
  ending_discount | "Promo ends Apr 7"
  tax             | "State tax"
  fee             | "Late fee"
  balance         | "Previous balance"
  unknown         | "Zing"
  heading         | "One-time charges"
}

table Dates     | text: Str {
  undated       | ""
  february      | "Feb 8 - Mar 7"
  march         | "Mar 8 - Apr 7"
  late_february | "Feb 20 - Mar 7"
  late_march    | "Mar 20 - Apr 7"
  year          | "Jan 1 - Dec 31"
}

type Price = Int where -9000 <= it <= 9000
type Phone = Int where 0 <= it <= 2
data Written { phone: Phone?, label: Label, dates: Dates, price: Price }

fn text_of(lines: [Written], total: Price?) -> Text {
  var text = if total is some(cents) { "Total due {dollars(cents)}\n" } else { "" }
  for line in lines {
    if line.phone is some(digit) { text.add("555-010-000{digit}\n") }
    text.add("{line.label.text} {line.dates.text} {dollars(line.price)}\n")
  }

  text
}

// This is after most of the drawn dates, so a discount that ends on Apr 7 has just ended.
const today = on(5, 1)

fn check_every_screen(reading: Reading) {
  (earlier, later, people) = (reading.earlier.bill, reading.later.bill, People {})
  comparison = compare(earlier, later)
  difference = later.total - earlier.total

  steps = steps_of(comparison, people)
  expect (steps.last()?.end() else 0) == difference
    and Set.of(steps.map(it => it.id)).size == steps.size

  by_person = steps_by_person(comparison, people)
  expect (by_person.last()?.end() else 0) == difference
    and Set.of(by_person.map(it => it.id)).size == by_person.size

  entries = entries_of(comparison, people)
  expect entries.sum(it => it.before else 0) == earlier.total
  expect entries.sum(it => it.after else 0) == later.total
  expect Set.of(entries.map(it => it.id)).size == entries.size

  likely = forecast(reading)
  expect later.total - later.unitemized() + adjustments(later).sum(it => it.amount) == likely
  expect expected_charges(later).sum(it => it.next()) == likely

  marks = Map.of(parts_of(comparison), part => (part.id, Mark.questionable))
  asked = questions(comparison, marks, people)
  expect asked.count(it => not it.is_billed_twice()) == steps.size
  expect Set.of(asked.map(it => it.id)).size == asked.size

  // These have no figure to check here, but a panic in one would blank its part of the page.
  _ = (
    explanation(comparison),
    cautions(comparison, people, reading),
    milestones(later),
    scale_for(steps),
  )
}

test "every screen adds up, whatever the bills hold" (
  before: List<Written>,
  after: List<Written>,
  total: Price?,
) {
  set_time_limit(120s)
  check_every_screen(read_texts(text_of(before, none), text_of(after, total), today: today))
}

test "every screen adds up, whatever is pasted" (earlier: Text, later: Text) {
  set_time_limit(120s)
  check_every_screen(read_texts("{earlier} $5", "Unlimited {later} $7", today: today))
}

test "a fee that's added to a pasted bill leaves its forecast alone" (
  before: List<Written>,
  after: List<Written>,
  fee: Price,
) {
  set_time_limit(120s)
  (earlier, later) = (text_of(before, none), text_of(after, none))

  // The fee is too large to complete a subtotal, which would change how that is read.
  with_fee = "{later}Unlimited Plus one-time fee {dollars(fee + 10_000_000)}"
  expect forecast(read_texts(earlier, with_fee, today: today))
    == forecast(read_texts(earlier, later, today: today))
}
