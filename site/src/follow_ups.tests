import ./bill { Charge }
import ./days { Span }
import ./helpers { charge, on, span }

fn fee(claimed: Cents) -> FollowUp {
  FollowUp { title: "", phone: "", words: "", source: "", claimed }
}

fn doubled(claimed: Cents, days: Span = span(on(11, 20), on(12, 7))) -> FollowUp {
  FollowUp { ..fee(claimed), doubled: Overlap { phone: "1", days } }
}

fn plan_credit(
  amount: Cents,
  days: Span = span(on(11, 20), on(12, 7)),
  phone: Str = "1",
) -> Charge {
  charge(:plan, "start", -amount, during: days, phone: phone)
}

fn settled(follow_ups: [FollowUp], credits: [Charge]) -> Accounts {
  settle(follow_ups, credits.map(it => Refund { charge: it }))
}

// What each has been paid, has let go and is still owed.
fn figures(accounts: Accounts) -> List<(Cents, Cents, Cents)> {
  accounts.standings.map(it => (it.paid, it.let_go, it.owed))
}

test "a plan's credit pays in proportion to the days that it shares" {
  november = plan_credit(3000, days: span(on(11, 8), on(12, 7)))
  expect figures(settled([doubled(2700)], [november])) == [(1800, 0, 900)]

  halves = [
    doubled(2000, days: span(on(11, 8), on(11, 17))),
    doubled(2700, days: span(on(11, 18), on(12, 31))),
  ]
  expect figures(settled(halves, [november])) == [(1000, 0, 1000), (2000, 0, 700)]
}

test "it pays no more than the claim, and nothing for a fee, another phone or other days" {
  others = [plan_credit(900, phone: "2"), plan_credit(900, days: span(on(12, 8), on(12, 20)))]
  expect figures(settled([doubled(2700)], others)) == [(0, 0, 2700)]
  expect figures(settled([fee(500), doubled(2700)], [plan_credit(3900)]))
    == [(0, 0, 500), (2700, 0, 0)]
}

test "shares that each round up don't pay a cent twice" {
  days = [on(12, 1), on(12, 2)].map(day => doubled(900, days: span(day, day)))
  expect figures(settled(days, [plan_credit(101, days: span(on(12, 1), on(12, 2)))]))
    == [(51, 0, 849), (50, 0, 850)]
}

test "the rest is let go from nine tenths exactly, counting earlier bills' credits for the days" {
  expect figures(settled([doubled(2700)], [plan_credit(2429)])) == [(2429, 0, 271)]
  expect figures(settled([doubled(2700)], [plan_credit(2000), plan_credit(430)]))
    == [(2430, 270, 0)]

  carried = settled([doubled(2700)], [plan_credit(2000)]).standings[0].carried_on()
  expect figures(settled([carried], [])) == [(2000, 0, 700)]
  expect figures(settled([carried], [plan_credit(430)])) == [(2430, 270, 0)]
}

test "a plan's credit that comes after the claim was let go still counts as paid" {
  let_go = FollowUp { ..doubled(2700), given_up: 2700 }
  expect figures(settled([let_go], [plan_credit(1000)])) == [(1000, 1700, 0)]
}
