// The ways that a made-up carrier may date its bills, for the tests that print them.
import ../days { Span, date_of, day_and_year_text, months_after }
import ../money { dollars }
import ./charges { on, span }

// A carrier bills a month in advance or afterward. It may head a bill with the month that has gone.
pub table Style      | is_in_advance: Bool | has_period: Bool {
  advance            | true                | true
  advance_month_gone | true                | true
  advance_no_period  | true                | false
  afterward          | false               | true
  afterward_split    | false               | true
  split_no_period    | false               | false
  credit_no_period   | false               | false
}

pub type DaysAhead = Int where 0 <= it <= 730

// Its cycle 0 is the one in which something changes.
pub data Carrier { start: DaysAhead, style: Style, dates_every_line: Bool }

pub fn Carrier.cycle(self, number: Int) -> Span {
  drawn = on(12, 1) + @start

  // With no period, the short months that a cycle has after the 28th can't be told from parts.
  first = if @style.has_period or date_of(drawn).day <= 28 { drawn } else { drawn - 3 }
  span(months_after(first, number), months_after(first, number + 1) - 1)
}

pub fn written(days: Span) -> Text {
  "{day_and_year_text(days.first)} - {day_and_year_text(days.last)}"
}

// Each price is a whole number of cents for each day of cycle 0, so that estimates are exact.
pub fn Carrier.price(self, daily: Int) -> Int { daily * @cycle(0).length() }

pub fn Carrier.whole(self, name: Str, daily: Int, number: Int) -> Text {
  "{name} {if @dates_every_line { written(@cycle(number)) } else { "" }} {dollars(@price(daily))}\n"
}

pub fn part(name: Str, daily: Int, days: Span) -> Text {
  "{name} {written(days)} {dollars(daily * days.length())}\n"
}

pub fn Carrier.heading(self, number: Int) -> Text {
  period = @cycle(if @style == :advance_month_gone { number - 1 } else { number })
  if @style.has_period { "Billing period {written(period)}" } else { "" }
}
