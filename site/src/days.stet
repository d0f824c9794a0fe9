import time

// A day is its number in the calendar, so the day after it is one more.
pub type Day = time.DayNumber

// A run of days, which includes both of its ends.
pub data Span { first: Day, last: Day } where first <= last

pub const month_names: List<Text> = [
  "January", "February", "March", "April", "May", "June", "July", "August", "September", "October",
  "November", "December",
]

pub fn day_of(year: Int, month: Int, day: Int) -> Day? {
  (try time.Date.of(year, month, day)).day_number()
}

pub fn date_of(day: Day) -> time.Date { time.Date.from_day_number(day) }

pub fn months_after(day: Day, months: Int) -> Day {
  date =
    date_of(day).plus_months(months) else panic("a bill's dates are far from the calendar's ends")
  date.day_number()
}

pub fn month_starting(first: Day) -> Span { Span { first, last: months_after(first, 1) - 1 } }

pub fn month_ending(last: Day) -> Span { Span { first: months_after(last + 1, -1), last } }

// Writes a day as a bill does, such as "Mar 7".
pub fn day_text(day: Day) -> Text {
  date = date_of(day)
  "{month_names[date.month - 1].first_bytes(3)} {date.day}"
}

pub fn day_and_year_text(day: Day) -> Text { "{day_text(day)}, {date_of(day).year}" }

pub fn Span.length(self) -> Int { @last - @first + 1 }

pub fn Span.has(self, day: Day) -> Bool { @first <= day <= @last }

pub fn Span.contains(self, other: Span) -> Bool { @first <= other.first and other.last <= @last }

pub fn Span.shared_with(self, other: Span) -> Span? {
  (first, last) = (max(@first, other.first), min(@last, other.last))
  if first <= last { Span { first, last } } else { none }
}

pub fn Span.is_month_long(self) -> Bool { 28 <= @length() <= 32 }

pub fn Span.text(self) -> Text {
  if @first == @last { day_text(@first) } else { "{day_text(@first)} – {day_text(@last)}" }
}
