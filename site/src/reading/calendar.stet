// Works out how a bill's dates are meant, from just the rows that are about its own month.
import ../days { Day, Span, date_of }
import ./dates { WrittenDate, WrittenSpan }
import ./rows { Row }
import ./sides { Both }
import ./wording

pub type Calendar {
  // Dates that have no year are put close to this.
  near: Day,
  has_years: Bool,
  // A bill that writes a month as "Feb 8 - Mar 8" means that Mar 8 belongs to the next one.
  has_shared_ends: Bool,
}

pub fn calendars_of(rows: Both<List<Row>>, today: Day) -> Both<Calendar> {
  stated = stated_day(rows.later) else stated_day(rows.earlier)
  near = stated else first_day(rows.later + rows.earlier, today) else today
  spans = rows.map(own => spans_of(own, near))
  (all, has_years) = (spans.earlier + spans.later, stated is not none)
  spans.map(own => Calendar {
    near,
    has_years,
    has_shared_ends: own.any(span => shares_its_end(span, all)),
  })
}

// A day from the bill's own time, if any of its dates has a year.
fn stated_day(rows: [Row]) -> Day? {
  ends = rows.filter_map(row => row.span).flat_map(span => [span.to, span.from])
  dates = rows.filter_map(row => row.date).filter(date => date.year is not none)
  if ends.first_where(date => date.year is not none) is some(date) { return date.day_near(0) }
  dates.filter_map(date => date.day_near(0)).max()
}

// With no year anywhere, every date is kept close to the first, so that the bills stay together.
fn first_day(rows: [Row], today: Day) -> Day? {
  (try rows.filter_map(row => row.span).first()).to.day_near(today - 120)
}

fn spans_of(rows: [Row], near: Day) -> List<Span> {
  rows.filter_map(row => row.span?.span_near(near))
}

fn shares_its_end(span: Span, all: [Span]) -> Bool {
  (from, to) = (date_of(span.first), date_of(span.last))
  from.day == to.day and to.month == from.month % 12 + 1 and not began_early(span, all)
}

// A cycle on the 31st runs "Apr 30 - May 30" as well, but then its neighbors share no day with it.
fn began_early(span: Span, all: [Span]) -> Bool {
  date_of(span.first + 1).day == 1
    and all.any(it => it.last + 1 == span.first or it.first == span.last + 1)
    and not all.any(it => it.is_month_long() and (it.last == span.first or it.first == span.last))
}

pub fn Calendar.days_of(self, row: Row) -> Span? {
  written = try row.span
  aligned = WrittenSpan { from: @aligned(written.from), to: @aligned(written.to) }
  span = try (aligned.span_near(@near) else written.span_near(@near))
  if @has_shared_ends and span.first < span.last {
    Span { ..span, last: span.last - 1 }
  } else {
    span
  }
}

pub fn Calendar.date_of(self, row: Row) -> Day? { @aligned(try row.date).day_near(@near) }

pub fn Calendar.ending_of(self, row: Row) -> Day? { row.ending?.day_ahead_of(@near) }

// If only a one-time line has a year, it's dropped, so that the line stays among the others' days.
fn Calendar.aligned(self, date: WrittenDate) -> WrittenDate {
  if @has_years { date } else { WrittenDate { ..date, year: none } }
}

pub fn Calendar.period_in(self, rows: [Row]) -> Span? {
  dated = rows.filter(row => row.span is not none)
  row = dated.first_where(it => wording.mentions_period(it.label))
    else dated.first_where(it => it.amount is none)
  @days_of(try row)
}
