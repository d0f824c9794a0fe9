import random
import ./bill { Installment, sum_of }
import ./test_helpers/charges { charge, on, span }

// The month has 31 days.
fn march() -> Span { span(on(3, 8), on(4, 7)) }

fn forecast_for(charges: [Charge]) -> Cents {
  likely_total(Bill { charges, total: sum_of(charges), month: march() })
}

test "monthly charges repeat, and fees, balances and unclear charges don't" {
  expect forecast_for([
    charge(:plan, "start", 7000, march()),
    charge(:discount, "autopay", -1000, march()),
    charge(:tax, "usf", 321),
    charge(:one_time, "activation", 3500),
    charge(:one_time, "courtesy", -1500),
    charge(:balance, "past due", 9900),
    charge(:unclear, "xyz", 400),
  ]) == 6321
}

test "a plan change billed in advance leaves only the new plan's full month" {
  rest_of_february = span(on(2, 20), on(3, 7))
  expect forecast_for([
    charge(:plan, "start", -4000, rest_of_february),
    charge(:plan, "plus", 5143, rest_of_february),
    charge(:plan, "plus", 9000, march()),
  ]) == 9000
}

test "a new plan that was billed for part of the month is scaled to all of it" {
  new_days = span(on(3, 20), on(4, 7))
  old_plan = charge(:plan, "start", 2710, span(on(3, 8), on(3, 19)))
  expect forecast_for([old_plan, charge(:plan, "plus", 5700, new_days)]) == 9300

  // The old plan goes even if its last days were never credited.
  uncredited = charge(:plan, "start", 7000, march())
  expect forecast_for([uncredited, charge(:plan, "plus", 5700, new_days)]) == 9300
}

test "one phone's new plan doesn't replace another phone's" {
  newer = charge(:plan, "plus", 5700, span(on(3, 20), on(4, 7)), phone: "2")
  expect forecast_for([charge(:plan, "start", 7000, march()), newer]) == 16_300
}

test "an add-on whose last days were credited has been canceled" {
  last_days = span(on(3, 20), on(4, 7))
  canceled = [charge(:add_on, "cloud", 620, march()), charge(:add_on, "cloud", -380, last_days)]
  expect forecast_for(canceled) == 0

  // If it was billed again for those days, only its price changed.
  expect forecast_for(canceled + [charge(:add_on, "cloud", 570, last_days)]) == 930
}

test "a month that was billed late isn't counted twice" {
  february = span(on(2, 8), on(3, 7))
  late = charge(:add_on, "cloud", 600, february)
  expect forecast_for([late, charge(:add_on, "cloud", 600, march())]) == 600
}

test "a final installment and an expiring discount drop out" {
  payment = charge(:device, "phone", 2500, march())
  expect forecast_for([Charge { ..payment, installment: Installment { number: 23, out_of: 24 } }])
    == 2500
  expect forecast_for([Charge { ..payment, installment: Installment { number: 24, out_of: 24 } }])
    == 0

  promo = charge(:discount, "promo", -1000, march())
  expect forecast_for([Charge { ..promo, ends_on: on(4, 7) }]) == 0
  expect forecast_for([Charge { ..promo, ends_on: on(4, 8) }]) == -1000
}

test "a year paid in advance isn't due next month" {
  expect forecast_for([charge(:add_on, "care", 9900, span(on(1, 1), on(12, 31)))]) == 0
}

test "an empty bill forecasts nothing" { expect forecast_for([]) == 0 }

type Few = Int where 1 <= it <= 4

// Series differ in one of these four ways, or else by a gap in their numbers.
data Series { is_second_phone: Bool, is_watch: Bool, price: Few, is_longer: Bool, is_later: Bool }

test "however many numbers of a series a bill has, the next has one, unless it's finished" (
  billed: Map<Series, Few>,
  is_credit: Bool,
  seed: u32,
) {
  var charges = List<Charge>(), due = 0
  for series, months in billed {
    (name, phone) = (if series.is_watch { "watch" } else { "pixel" }, "{series.is_second_phone}")
    amount = series.price * if is_credit { -100 } else { 100 }
    line = charge(if is_credit { :discount } else { :device }, name, amount, march(), phone: phone)
    (first, out_of) = (if series.is_later { 6 } else { 1 }, if series.is_longer { 12 } else { 9 })
    for number in first..first + months {
      charges.push(Charge { ..line, installment: Installment { number, out_of } })
    }

    if first + months <= out_of { due += amount }
  }

  var order = random.new(seed)
  order.shuffle(edit charges)
  expect forecast_for(charges) == due
}
