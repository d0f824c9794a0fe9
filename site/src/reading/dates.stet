// Reads dates as American bills write them, and works out the years that they leave off.
import ../days { Day, Span, date_of, day_of, month_ending, month_names, months_after }
import ./figures { is_figure_end, read_number, split_letters }

pub data WrittenDate { year: Int?, month: Int, day: Int }
pub data WrittenSpan { from: WrittenDate, to: WrittenDate }

// Reads Mar 7, March 7th, 2026, 7 Mar 2026, 3/7, 03/07/26, 03-07-26 or 2026-03-07.
pub fn read_date(text: Str) -> (WrittenDate, Str)? {
  found = read_month_first(text)
    else read_numbers(text, "/")
    else read_hyphenated(text)
    else read_iso(text)
    else read_day_first(text)
  (date, rest) = try found
  if date.exists() and is_figure_end(rest) { (date, rest) } else { none }
}

// A date with no year is tried in a leap year, where every date exists.
fn WrittenDate.exists(self) -> Bool { day_of(@year else 2024, @month, @day) is not none }

// Reads two dates with a dash or a word between them, or "Mar 8 - 19".
pub fn read_span(text: Str) -> (WrittenSpan, Str)? {
  if read_hyphenated_span(text) is some(found) { return found }

  (from, after_from) = try read_date(text)
  second = try skip_connector(after_from.trim_start())
  if read_date(second) is some((to, rest)) { return (WrittenSpan { from, to }, rest) }

  (day, after_day) = try read_number(second, 2)
  if day < from.day or not is_figure_end(after_day) { return none }
  (year, rest) = read_year(after_day)
  (
    WrittenSpan { from, to: WrittenDate { year: year else from.year, month: from.month, day } },
    rest,
  )
}

const ending_words: List<Text> = [
  "ends", "ending", "ended", "expires", "expiring", "expired", "exp", "through", "thru", "until",
]

// Reads "ends Mar 7", "expires on 3/7/26" or "through March 2026".
pub fn read_ending(text: Str) -> (WrittenDate, Str)? {
  (word, after_word) = split_letters(text)
  if not ending_words.has(word.lower_ascii()) { return none }

  rest = after_word.trim_start_chars(ascii_set(" .:")).trim_prefix("on ")
  read_date(rest) else read_end_of_month(rest)
}

// The day that a date stands for. One with no year is put as close as it can be to `near`.
pub fn WrittenDate.day_near(self, near: Day) -> Day? {
  if @year is some(year) { return day_of(year, @month, @day) }

  year = date_of(near).year
  [year - 1, year, year + 1]
    .filter_map(it => day_of(it, @month, @day))
    .min_by(it => (it - near).abs())
}

const half_a_year = 182

// An expiry date is mostly ahead of the bill that it's on, though it may have just gone by.
pub fn WrittenDate.day_ahead_of(self, near: Day) -> Day? { @day_near(near + half_a_year - 62) }

pub fn WrittenSpan.span_near(self, near: Day) -> Span? {
  guide = if @from.year is none { near } else { (try @from.day_near(near)) + half_a_year }
  last = try @to.day_near(guide)
  first = try @from.day_near(last - half_a_year)
  if first <= last { Span { first, last } } else { none }
}

fn skip_connector(text: Str) -> Str? {
  if text.strip_prefix("-") is some(rest) { return rest.trim_start() }
  (word, rest) = split_letters(text)
  if word.lower_ascii() is "to" | "through" | "thru" { rest.trim_start() } else { none }
}

// The number of the month that a word names, in full or by its first three letters or more.
pub fn month_called(word: Str) -> Int? {
  if word.size < 3 { return none }
  1 + try month_names.find_where(name => name.first_bytes(word.size).equals_no_case_ascii(word))
}

fn read_month_name(text: Str) -> (Int, Str)? {
  (word, rest) = split_letters(text)
  (try month_called(word), rest.trim_prefix("."))
}

fn read_month_first(text: Str) -> (WrittenDate, Str)? {
  (month, after_month) = try read_month_name(text)
  (day, after_day) = try read_number(after_month.trim_start(), 2)
  (suffix, after_suffix) = split_letters(after_day)
  (year, rest) =
    read_year(if suffix is "st" | "nd" | "rd" | "th" { after_suffix } else { after_day })
  (WrittenDate { year, month, day }, rest)
}

// This form needs its year, or the model in "iPhone 15 Mar 8" would be taken for a day.
fn read_day_first(text: Str) -> (WrittenDate, Str)? {
  (day, after_day) = try read_number(text, 2)
  (month, after_month) = try read_month_name(after_day.trim_start())
  (year, rest) = read_year(after_month)
  (WrittenDate { year: try year, month, day }, rest)
}

// Reads a month, a day and perhaps a year, with the same mark between them.
fn read_numbers(text: Str, mark: Str) -> (WrittenDate, Str)? {
  (month, after_month) = try read_number(text, 2)
  (day, after_day) = try read_number(try after_month.strip_prefix(mark), 2)
  year_text =
    after_day.strip_prefix(mark) else return (WrittenDate { year: none, month, day }, after_day)
  (number, rest) = try read_number(year_text, 4)

  // "1-2-3" is no date.
  if mark == "-" and year_text.size - rest.size is not 2 | 4 { return none }
  year = if number < 100 { 2000 + number } else { number }
  if is_likely_year(year) { (WrittenDate { year, month, day }, rest) } else { none }
}

// This form needs its year, or a range such as "1-2" would be taken for a date.
fn read_hyphenated(text: Str) -> (WrittenDate, Str)? {
  (date, rest) = try read_numbers(text, "-")
  if date.year is none or has_more_digits(rest) { none } else { (date, rest) }
}

// One end may leave off its year, unless just another hyphen joins it to the other.
fn read_hyphenated_span(text: Str) -> (WrittenSpan, Str)? {
  (from, after_from) = try read_numbers(text, "-")
  (to, rest) = try read_numbers(try skip_connector(after_from.trim_start()), "-")
  years_needed = if has_more_digits(after_from) { 2 } else { 1 }
  if [from, to].count(date => date.year is not none) < years_needed { return none }
  if not (from.exists() and to.exists() and is_figure_end(rest)) or has_more_digits(rest) {
    return none
  }

  (WrittenSpan { from, to }, rest)
}

// What looks like a date may be the start of a phone's or an account's number, or the end of one.
fn has_more_digits(rest: Str) -> Bool { rest.bytes is ['-', '0'..='9', ..] }

pub fn is_end_of_a_number(before: Str, text: Str) -> Bool {
  before.bytes is [.., '0'..='9', '-'] and read_numbers(text, "-") is not none
}

fn read_iso(text: Str) -> (WrittenDate, Str)? {
  (year, after_year) = try read_number(text, 4)
  (month, after_month) = try read_number(try after_year.strip_prefix("-"), 2)
  (day, rest) = try read_number(try after_month.strip_prefix("-"), 2)
  if is_likely_year(year) { (WrittenDate { year, month, day }, rest) } else { none }
}

fn read_end_of_month(text: Str) -> (WrittenDate, Str)? {
  (month, after_month) = try read_month_name(text)
  (some(year), rest) = read_year(after_month) else return none
  last = months_after(try day_of(year, month, 1), 1) - 1
  (WrittenDate { year, month, day: date_of(last).day }, rest)
}

// Leaves the text as it was if no year comes next.
fn read_year(text: Str) -> (Int?, Str) {
  (year, rest) = read_number(text.trim_prefix(",").trim_start(), 4) else return (none, text)
  if is_likely_year(year) and is_figure_end(rest) { (year, rest) } else { (none, text) }
}

fn is_likely_year(year: Int) -> Bool { 2000 <= year <= 2099 }
