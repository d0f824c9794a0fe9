// Days and charges, for the tests that build a bill without reading any text.
import ../bill { Charge, Kind }
import ../days { Day, Span }

// A day of 2026.
pub fn on(month: Int, day: Int) -> Day { days.day_of(2026, month, day) else panic("no such date") }

pub fn span(first: Day, last: Day) -> Span { Span { first, last } }

pub fn charge(
  kind: Kind,
  name: Str,
  amount: Int,
  during: Span? = none,
  phone: Str = "1",
) -> Charge {
  is_partial = during is some(some_days) and some_days.length() < 28
  Charge { phone, label: name, name, kind, amount, days: during, is_partial }
}
