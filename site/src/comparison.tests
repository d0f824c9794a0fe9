import ./bill { sum_of }
import ./days { Span }
import ./test_helpers/charges { charge, on, span }

fn february() -> Span { span(on(2, 8), on(3, 7)) }

fn march() -> Span { span(on(3, 8), on(4, 7)) }

fn compared(before: [Charge], after: [Charge], unitemized: Int = 0) -> Comparison {
  compare(
    Bill { charges: before, total: sum_of(before), month: february() },
    Bill { charges: after, total: sum_of(after) + unitemized, month: march() },
  )
}

// Each change as its event, its amount and the part of that which lasts.
fn events(before: [Charge], after: [Charge]) -> List<Text> {
  compared(before, after).changes.map(it => "{it.event.name} {it.amount()} {it.lasting()}")
}

test "the pieces of a midmonth plan change are one event" {
  days_left = span(on(2, 20), on(3, 7))
  pieces = [
    charge(:plan, "start", -4000, days_left),
    charge(:plan, "plus", 5143, days_left),
    charge(:plan, "plus", 9000, march()),
  ]
  expect events([charge(:plan, "start", 7000, february())], pieces) == ["plan_changed 3143 2000"]
}

test "the month after a plan change has only lost its partial charges" {
  partial = charge(:plan, "plus", 1200, span(on(2, 4), on(2, 7)))
  before = [partial, charge(:plan, "plus", 9000, february())]
  expect events(before, [charge(:plan, "plus", 9000, march())]) == ["partial_month -1200 0"]
}

test "a first full month isn't taken for a price rise" {
  before = [charge(:plan, "plus", 4800, span(on(2, 20), on(3, 7)))]
  expect events(before, [charge(:plan, "plus", 9000, march())]) == ["partial_month 4200 0"]
}

test "a discount that ended is a rise, and one that moved is noticed at no cost" {
  before = [charge(:discount, "welcome", -1500), charge(:discount, "loyalty", -1000)]
  after = [charge(:discount, "loyalty", -1000, phone: "2")]
  expect events(before, after) == ["stopped 1500 1500", "moved 0 0"]
}

test "the same add-on on two phones is paired phone by phone" {
  before = [charge(:add_on, "cloud", 500), charge(:add_on, "cloud", 900, phone: "2")]
  after = [charge(:add_on, "cloud", 900), charge(:add_on, "cloud", 500, phone: "2")]
  expect events(before, after) == ["repriced 400 400", "repriced -400 -400"]
}

test "fees come and go, and every phone's taxes are one change" {
  before = [
    charge(:one_time, "late", 700),
    charge(:tax, "usf", 100),
    charge(:tax, "usf", 100, phone: "2"),
  ]
  after = [
    charge(:one_time, "upgrade", 3500),
    charge(:tax, "usf", 130),
    charge(:tax, "usf", 120, phone: "2"),
  ]
  expect events(before, after) == ["one_time 3500 0", "taxes 50 50", "one_time_gone -700 0"]
}

test "what the charges leave out of a total is the remainder" {
  same = [charge(:add_on, "cloud", 500)]
  comparison = compared(same, same, unitemized: 123)
  expect comparison.changes.is_empty() and comparison.unchanged.size == 1
  expect comparison.remainder == 123 and comparison.difference() == 123
}
