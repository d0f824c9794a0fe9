import ./double_billing { overlaps }
import ./stakes { at_stake_for_days }
import ./test_helpers/charges { charge, on, span }

// Both plans cost $1.00 a day or more, and are billed together from Oct 11 to Oct 30.
fn last_month() -> List<Charge> {
  [
    charge(:plan, "start", 3000, during: span(on(10, 1), on(10, 30))),
    charge(:plan, "plus", 4000, during: span(on(10, 11), on(10, 30))),
  ]
}

fn follow(first: Int, last: Int, is_owed: Bool = true, phone: Str = "1") -> Followed {
  Followed { overlap: Overlap { phone, days: span(on(10, first), on(10, last)) }, is_owed }
}

fn listed(followed: [Followed], since: [Charge] = []) -> List<Text> {
  (charges, history) = (last_month() + since, History { followed, since })
  stretches(overlaps(charges), history).map(
    it => "{it.overlap.days.text()} {it.status.name} {at_stake_for_days(it, charges, history)}"
  )
}

test "only the days that no follow-up asks for get an item" {
  expect listed([follow(1, 31)]) == []
  expect listed([follow(1, 31, phone: "2")]) == ["Oct 11 – Oct 30 unasked 2000"]
  expect listed([follow(15, 20), follow(21, 22, is_owed: false)])
    == ["Oct 11 – Oct 14 unasked 400", "Oct 21 – Oct 22 settled 0", "Oct 23 – Oct 30 unasked 800"]
}

test "a third plan on days that are followed has only what it adds at stake" {
  last_ten = span(on(10, 21), on(10, 30))
  third = charge(:plan, "ultimate", 5000, during: last_ten)
  expect listed([follow(11, 30)], since: [third]) == ["Oct 21 – Oct 30 billed_again 2000"]

  // The second plan's credit paid the follow-up, and the first plan is still billed.
  credit = charge(:plan, "plus", -2000, during: last_ten)
  expect listed([follow(11, 30, is_owed: false)], since: [third, credit])
    == ["Oct 11 – Oct 20 settled 0", "Oct 21 – Oct 30 billed_again 1000"]
}
