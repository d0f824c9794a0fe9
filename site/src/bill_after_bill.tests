// Takes a family through several generated bills, and checks what it's owed against what happened.
import ./comparison { compare }
import ./days { Span, day_and_year_text, month_starting, months_after }
import ./double_billing { overlaps }
import ./follow_ups { FollowUp, Settlement, days_followed, settle }
import ./followed_days { History }
import ./money { Cents, dollars }
import ./moving_on { next_follow_ups }
import ./people { People }
import ./questions { questions, whole_list }
import ./refunds { Press, refunds_on }
import ./surprises { Forecast, forecast_from, gap_between }
import ./test_helpers/charges { on }
import ./test_helpers/lines { dana }
import ./test_helpers/readings { read_texts }

type DaysIn = Int where 0 <= it <= 27
type Courtesy = Int where 0 <= it <= 4000
type Place = Int where 0 <= it <= 2
type Step = pay(Place) | take_back(Place) | let_go(Place)

// Start costs $1.00 a day, and goes on. Plus costs $2.00, from some day to the end of a month.
data Month {
  plus_from: DaysIn?,
  is_billed_late: Bool,
  // The next bill gives back half of Start for the days that this one doubled.
  is_half_credited: Bool,
  courtesy: Courtesy,
  steps: List<Step>,
}

fn span_of(at: Int) -> Span { month_starting(months_after(on(10, 8), at)) }

// The doubled days of one month, if they're on a certain bill.
fn doubled_days(months: [Month], at: Int, bill: Int) -> Span? {
  month = try months.get(at)
  if bill != at + (if month.is_billed_late { 1 } else { 0 }) { return none }
  Span { ..span_of(at), first: span_of(at).first + try month.plus_from }
}

fn doubled_on(months: [Month], bill: Int) -> List<Span> {
  [bill - 1, bill].filter_map(at => doubled_days(months, at, bill))
}

fn credited_on(months: [Month], bill: Int) -> Span? {
  if (try months.get(bill - 1)).is_half_credited {
    doubled_days(months, bill - 1, bill - 1)
  } else {
    none
  }
}

fn line(label: Str, days: Span, a_day: Cents) -> Text {
  "{label} {days.text()} {dollars(a_day * days.length())}\n"
}

fn text_of(months: [Month], bill: Int) -> Text {
  period = span_of(bill)
  var text = "Billing period {day_and_year_text(period.first)} - {day_and_year_text(period.last)}\n"
  text.add("{dana}\n{line("Unlimited Start", period, 100)}")
  for days in doubled_on(months, bill) { text.add(line("Unlimited Plus", days, 200)) }
  if credited_on(months, bill) is some(days) { text.add(line("Unlimited Start", days, -50)) }
  text + "Courtesy credit {dollars(-(months.get(bill)?.courtesy else 0))}"
}

fn take_step(
  step: Step,
  settlement: Settlement,
  edit carried: List<FollowUp>,
  edit presses: List<Press>,
) {
  key = settlement.refunds.last()?.key else ""
  match step {
    :pay(place) => presses = settlement.with_press(place, key)
    :take_back(place) => presses = settlement.without_press(place, key)
    :let_go(place) => if settlement.standings.get(place) is some(it) {
      carried[place].given_up = it.let_go + it.owed
    }
  }
}

test "month after month, each doubled day is asked for once until it's paid or let go" (
  first: Month,
  second: Month,
  third: Month,
  fourth: Month,
) {
  set_time_limit(120s)
  months = [first, second, third, fourth]
  var carried = List<FollowUp>(), shown: Forecast? = none, overcharged = 0, closed = 0
  for bill in 0..=months.size {
    reading = read_texts(text_of(months, bill - 1), text_of(months, bill))
    (earlier, later) = (reading.earlier.bill, reading.later.bill)
    var presses = List<Press>()
    for step in months.get(bill)?.steps else [] {
      take_step(
        step,
        settle(carried, refunds_on(reading.later), presses, earlier),
        edit carried,
        edit presses,
      )
    }

    standings = settle(carried, refunds_on(reading.later), presses, earlier).standings
    history = History { followed: days_followed(standings), since: later.charges }
    items = questions(compare(earlier, later), Map(), People {}, history: history)

    for_days = 50 * (credited_on(months, bill)?.length() else 0)
    expect standings.sum(it => it.paid_for_days - it.follow_up.paid_for_days) == for_days
    expect standings.sum(it => it.paid - it.follow_up.paid)
      <= for_days + (months.get(bill)?.courtesy else 0)

    overcharged += 100 * doubled_on(months, bill).sum(days => days.length())
    expect whole_list(standings, items).sum(it => it.amount)
      == overcharged - closed - standings.sum(it => it.paid + it.let_go)

    listed = standings.filter(it => it.owed > 0).filter_map(it => it.doubled)
      + items.filter_map(it => it.doubled)
    for overlap in overlaps(earlier.charges + later.charges) {
      for day in overlap.days.first..=overlap.days.last {
        expect listed.count(it => it.days.has(day)) == 1
      }
    }

    if shown is some(forecast) {
      gap = gap_between(forecast, later)
      expect gap.surprises.sum(it => it.amount())
        == later.total - forecast.charges.sum(it => it.amount)
    }

    closed += standings.filter(it => it.owed == 0).sum(it => it.follow_up.claimed)
    (carried, shown) = (next_follow_ups(standings, items, Map(), later), forecast_from(later, ""))
  }
}
