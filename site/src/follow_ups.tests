import ./bill { Charge }
import ./days { Span }
import ./test_helpers/charges { charge, on, span }

fn fee(claimed: Cents) -> FollowUp {
  FollowUp { title: "", phone: "", words: "", source: "", claimed }
}

fn doubled(claimed: Cents, days: Span = span(on(11, 20), on(12, 7))) -> FollowUp {
  FollowUp { ..fee(claimed), doubled: Doubled { overlap: Overlap { phone: "1", days } } }
}

fn plan_credit(
  amount: Cents,
  days: Span = span(on(11, 20), on(12, 7)),
  phone: Str = "1",
) -> Charge {
  charge(:plan, "start", -amount, during: days, phone: phone)
}

fn december() -> Bill {
  Bill { charges: [], total: 0, month: span(on(12, 1), on(12, 31)) }
}

fn settled(follow_ups: [FollowUp], credits: [Charge], presses: [Press] = []) -> Settlement {
  settle(follow_ups, credits.map(it => Refund { key: it.name, charge: it }), presses, december())
}

fn Settlement.after(self, presses: [Press]) -> Settlement {
  settle(@standings.map(it => it.follow_up), @refunds, presses, december())
}

fn Settlement.pressed(self, place: Int, key: Str = "courtesy") -> Settlement {
  @after(@with_press(place, key))
}

fn courtesy(amount: Cents) -> Charge { charge(:one_time, "courtesy", -amount) }

// What each has been paid, has let go and is still owed.
fn figures(settlement: Settlement) -> List<(Cents, Cents, Cents)> {
  settlement.standings.map(it => (it.paid, it.let_go, it.owed))
}

test "a plan's credit pays in proportion to the days that it shares" {
  november = plan_credit(3000, days: span(on(11, 8), on(12, 7)))
  expect figures(settled([doubled(2700)], [november])) == [(1800, 0, 900)]

  halves = [
    doubled(2000, days: span(on(11, 8), on(11, 17))),
    doubled(2700, days: span(on(11, 18), on(12, 31))),
  ]
  expect figures(settled(halves, [november])) == [(1000, 0, 1000), (2000, 0, 700)]
}

test "it pays no more than the claim, and nothing for a fee, another phone or other days" {
  others = [plan_credit(900, phone: "2"), plan_credit(900, days: span(on(12, 8), on(12, 20)))]
  expect figures(settled([doubled(2700)], others)) == [(0, 0, 2700)]
  expect figures(settled([fee(500), doubled(2700)], [plan_credit(3900)]))
    == [(0, 0, 500), (2700, 0, 0)]
}

test "shares that each round up don't pay a cent twice" {
  days = [on(12, 1), on(12, 2)].map(day => doubled(900, days: span(day, day)))
  expect figures(settled(days, [plan_credit(101, days: span(on(12, 1), on(12, 2)))]))
    == [(51, 0, 849), (50, 0, 850)]
}

test "the rest is let go from nine tenths exactly, counting earlier bills' credits for the days" {
  expect figures(settled([doubled(2700)], [plan_credit(2429)])) == [(2429, 0, 271)]
  expect figures(settled([doubled(2700)], [plan_credit(2000), plan_credit(430)]))
    == [(2430, 270, 0)]

  carried = settled([doubled(2700)], [plan_credit(2000)]).standings[0].carried_on()
  expect figures(settled([carried], [])) == [(2000, 0, 700)]
  expect figures(settled([carried], [plan_credit(430)])) == [(2430, 270, 0)]
}

test "a plan's credit that comes after the claim was let go still counts as paid" {
  let_go = FollowUp { ..doubled(2700), given_up: 2700 }
  expect figures(settled([let_go], [plan_credit(1000)])) == [(1000, 1700, 0)]
}

test "a press takes up to what's owed, and taking it back moves nothing else" {
  both = settled([doubled(2700), fee(2000)], [courtesy(3000)]).pressed(1).pressed(0)
  expect figures(both) == [(1000, 0, 1700), (2000, 0, 0)] and both.offers().is_empty()

  freed = both.after(both.without_press(1, "courtesy"))
  expect figures(freed) == [(1000, 0, 1700), (0, 0, 2000)]
  expect figures(freed.pressed(0)) == [(2700, 0, 0), (0, 0, 2000)]
  expect freed.pressed(0).offers().map(it => it.left) == [300]
}

test "a pressed credit doesn't count toward nine tenths, and a plan's can't be pressed" {
  expect figures(settled([doubled(2700)], [courtesy(2600)]).pressed(0)) == [(2600, 0, 100)]
  forged = Press { debt: 0, refund: "start", amount: 500 }
  expect figures(settled([fee(500)], [plan_credit(900)], presses: [forged])) == [(0, 0, 500)]
}

test "what a credit paid is owed again when it goes, even if the rest was let go" {
  presses = settled([fee(2700)], [courtesy(1000)]).with_press(0, "courtesy")
  let_go = FollowUp { ..fee(2700), given_up: 1700 }
  expect figures(settled([let_go], [courtesy(1000)], presses: presses)) == [(1000, 1700, 0)]
  expect figures(settled([let_go], [], presses: presses)) == [(0, 1700, 1000)]
  expect figures(settled([let_go], [courtesy(9000)]).pressed(0)) == [(1000, 1700, 0)]
}

test "a press that a plan's credit has made needless doesn't come back over a newer one" {
  all = [doubled(2700), fee(2000)]
  first = settled(all, [courtesy(3000)]).with_press(0, "courtesy")
  second =
    settled(all, [courtesy(3000), plan_credit(2700)], presses: first).with_press(1, "courtesy")
  expect figures(settled(all, [courtesy(3000)], presses: second)) == [(0, 0, 2700), (2000, 0, 0)]
}
