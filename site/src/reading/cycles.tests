// Prints a family's bills around a change on each day of a billing cycle, and reads them back.
import ../changes { Event }
import ../comparison { Comparison }
import ../days { Day, Span, date_of, month_starting }
import ../double_billing { overlaps }
import ../forecast { likely_total }
import ../test_helpers/carriers { Carrier, part, written }
import ../test_helpers/charges { span }
import ../test_helpers/lines { dana }
import ../test_helpers/readings { compared, read_texts }

fn Carrier.bill(self, number: Int, lines: Str) -> Text { "{@heading(number)}\n{dana}\n{lines}" }

fn lasting_events(comparison: Comparison) -> List<(Event, Int)> {
  comparison.changes.map(change => (change.event, change.lasting()))
}

fn billed_twice(comparison: Comparison) -> List<(Span, Int)> {
  overlaps(comparison.charges()).map(it => (it.days, it.overcharge(comparison.charges())))
}

const old_plan = "Unlimited Start"
const new_plan = "Unlimited Plus"

// The bill that shows a plan change, and its number.
fn Carrier.changed_bill(self, day: Day, is_credited: Bool) -> (Text, Int) {
  rest = span(day, @cycle(0).last)
  pieces = part(new_plan, 200, rest) + if is_credited { part(old_plan, -150, rest) } else { "" }
  if @style.is_in_advance { return (@bill(1, pieces + @whole(new_plan, 200, 1)), 1) }
  if @style is :afterward | :credit_no_period or not is_credited or day == @cycle(0).first {
    return (@bill(0, @whole(old_plan, 150, 0) + pieces), 0)
  }

  (@bill(0, part(old_plan, 150, span(@cycle(0).first, day - 1)) + part(new_plan, 200, rest)), 0)
}

test "whichever day a plan changes on, it's one change and the next bill has the new plan once" (
  carrier: Carrier,
) {
  set_time_limit(120s)
  for day in carrier.cycle(0).first..=carrier.cycle(0).last {
    (changed, number) = carrier.changed_bill(day, is_credited: true)
    before = carrier.bill(number - 1, carrier.whole(old_plan, 150, number - 1))
    found = compared(read_texts(before, changed))
    expect likely_total(found.later) == carrier.price(200) and billed_twice(found) == []
    expect lasting_events(found) == [(Event.plan_changed, carrier.price(50))]

    // A line with no dates doesn't show that a short month has moved its cycle.
    month = carrier.cycle(number)
    expect found.later.month == month
      or (not carrier.dates_every_line and found.later.month == month_starting(month.first))

    // A month later, the change is on last month's bill.
    next = compared(
      read_texts(changed, carrier.bill(number + 1, carrier.whole(new_plan, 200, number + 1)))
    )
    expect likely_total(next.later) == carrier.price(200) and billed_twice(next) == []
    expect next.changes.sum(change => change.lasting()) == 0
  }
}

// Two plans from a cycle's first day are only two plans, with no sign of which one is new.
test "whichever later day a plan changes on with no credit, just the old plan's days are owed" (
  carrier: Carrier,
) {
  set_time_limit(120s)
  for day in carrier.cycle(0).first + 1..=carrier.cycle(0).last {
    (changed, number) = carrier.changed_bill(day, is_credited: false)
    found = compared(
      read_texts(carrier.bill(number - 1, carrier.whole(old_plan, 150, number - 1)), changed)
    )
    rest = span(day, carrier.cycle(0).last)
    expect billed_twice(found) == [(rest, 150 * rest.length())]
    expect likely_total(found.later) == carrier.price(200)
  }
}

test "whichever day a phone or an add-on begins on, the next bill has one month of it" (
  carrier: Carrier,
  is_phone: Bool,
) {
  set_time_limit(120s)

  // Only its own period or a plan's dates say which month a bill is for.
  needs_dates = not carrier.style.has_period or carrier.style == :advance_month_gone
  dated = Carrier { ..carrier, dates_every_line: carrier.dates_every_line or needs_dates }
  number = if dated.style.is_in_advance { 1 } else { 0 }
  (heading, name) = if is_phone { ("Leo 555-010-2222\n", new_plan) } else { ("", "Mobile Protect") }
  for day in dated.cycle(0).first + 1..=dated.cycle(0).last {
    added = heading
      + part(name, 200, span(day, dated.cycle(0).last))
      + if dated.style.is_in_advance { dated.whole(name, 200, 1) } else { "" }
    found = compared(
      read_texts(
        dated.bill(number - 1, dated.whole(old_plan, 150, number - 1)),
        dated.bill(number, dated.whole(old_plan, 150, number) + added),
      )
    )
    expect likely_total(found.later) == dated.price(350) and billed_twice(found) == []
    expect lasting_events(found) == [(Event.started, dated.price(200))]
  }
}

test "a whole month is never taken for part of one, even in February" (drawn: Carrier) {
  set_time_limit(120s)

  // The other two cycles begin on Feb 1, 2027 and on Feb 8, 2028.
  for start in [drawn.start, 62, 434] {
    carrier = Carrier { ..drawn, start }
    found = compared(
      read_texts(
        carrier.bill(-1, carrier.whole(old_plan, 150, -1)),
        carrier.bill(0, carrier.whole(old_plan, 160, 0) + part("Cloud", 20, carrier.cycle(0))),
      )
    )
    expect not found.charges().any(charge => charge.is_partial)
  }
}

test "a cycle of four weeks or 30 days is a whole month too" (carrier: Carrier) {
  set_time_limit(120s)
  for length in [28, 30] {
    bills = [0, 1].map(number => {
      first = carrier.cycle(0).first + number * length
      period = span(first, first + length - 1)
      paid_for = if carrier.style == :advance_month_gone {
        span(first + length, period.last + length)
      } else {
        period
      }

      "{if carrier.style.has_period { "Billing period {written(period)}" } else { "" }}\n"
        + part(old_plan, 150 + number, paid_for)
    })

    found = compared(read_texts(bills[0], bills[1]))
    expect lasting_events(found) == [(Event.repriced, length)]
      and likely_total(found.later) == 151 * length
  }
}

test "an early change is gathered among the one-time charges too, and under unfamiliar names" {
  found = compared(
    read_texts(
      "Period Nov 8 - Dec 7\nFlex Basic Nov 8 - Dec 7 $45",
      "Period Dec 8 - Jan 7\nFlex Max Dec 8 - Jan 7 $65\nOne-time charges\n"
        + "Flex Basic Nov 9 - Dec 7 -$43.50\nFlex Max Nov 9 - Dec 7 $62.83",
    )
  )
  expect lasting_events(found) == [(Event.plan_changed, 2000)] and billed_twice(found) == []
}

test "28 days that end with February may be only part of a cycle" {
  found = compared(
    read_texts(
      "Period Jan 29 - Feb 28\nUnlimited Start $46.50",
      "Period Mar 1 - Mar 28\nUnlimited Plus Feb 1 - Feb 28 $56\nUnlimited Plus $62",
    )
  )
  expect found.later.charges[0].is_partial and likely_total(found.later) == 6200
}

test "a 30-day plan or add-on is whole, though the bill's period is a calendar month" {
  period = "Period Dec 8 - Jan 7"
  for lines in ["Unlimited Dec 8 - Jan 6 $45", "Unlimited $30\nNetflix Dec 15 - Jan 13 $15"] {
    expect likely_total(compared(read_texts("Unlimited $45", "{period}\n{lines}")).later) == 4500
  }
}

test "a month that begins on April's last day may end on May 30, unless the bills share their ends" {
  for (earlier_end, later_end) in [(29, 30), (30, 29)] {
    found = compared(
      read_texts(
        "Period Mar 31 - Apr {earlier_end}\nUnlimited Start $45",
        "Period Apr 30 - May 30\nUnlimited Start $45",
      )
    )
    expect date_of(found.later.month.last).day == later_end
  }
}

test "Jan 29 to Feb 27 is part of a cycle that begins on the 28th, though no period says so" {
  found = compared(
    read_texts(
      "Unlimited Start $46.50",
      "Unlimited Plus Jan 29 - Feb 27, 2027 $60\nUnlimited Plus $62",
    )
  )
  expect billed_twice(found).map(it => it.1) == [4500] and likely_total(found.later) == 6200
}

test "however a bill is dated, something new with a partial and a whole month is one charge" (
  carrier: Carrier,
  is_discount: Bool,
  is_whole_dated: Bool,
) {
  set_time_limit(120s)
  (name, daily) = if is_discount { ("Loyalty discount", -30) } else { ("Mobile Protect", 60) }
  number = if carrier.style.is_in_advance { 1 } else { 0 }
  extra = Carrier { ..carrier, dates_every_line: is_whole_dated }
  before = carrier.bill(number - 1, carrier.whole(old_plan, 150, number - 1))
  after = carrier.bill(
    number + 1,
    carrier.whole(old_plan, 150, number + 1) + extra.whole(name, daily, number + 1),
  )
  for day in carrier.cycle(0).first + 1..=carrier.cycle(0).last {
    added = part(name, daily, span(day, carrier.cycle(0).last)) + extra.whole(name, daily, number)
    first = carrier.bill(number, carrier.whole(old_plan, 150, number) + added)
    found = compared(read_texts(before, first))
    expect likely_total(found.later) == carrier.price(150 + daily)
    expect lasting_events(found) == [(Event.started, carrier.price(daily))]
    expect compared(read_texts(first, after)).changes.sum(change => change.lasting()) == 0
  }
}

test "a discount that ends with a cycle that February has moved drops out" {
  found = compared(
    read_texts(
      "Period Jan 29 - Feb 27, 2027\nUnlimited Start $45\nPromo, ends Mar 28 -$10",
      "Period Feb 28 - Mar 28, 2027\nUnlimited Plus Feb 18 - Feb 27 $20\nUnlimited Plus $60\nPromo, ends Mar 28 -$10",
    )
  )
  expect likely_total(found.later) == 6000
}
