// Ways for a test to read two bills, and to see what the page makes of them. Last month's is first.
import ../cautions { cautions }
import ../comparison { Comparison, compare }
import ../days { Day }
import ../double_billing { Overlap, overlaps }
import ../forecast { likely_total }
import ../people { People }
import ../reading/both { Pasted, Reading, read_bills }
import ./charges { on }
import ./lines { dana, december, november, start }

// Today only matters to bills that give no year.
pub fn read_texts(earlier: Str, later: Str, today: Day = on(12, 31)) -> Reading {
  read_bills(Pasted { text: earlier }, Pasted { text: later }, today)
}

// The billing periods of two bills in a row, named for the month in which the later one begins.
pub table Periods | earlier: Str                 | later: Str {
  to_march        | "Period Feb 8 - Mar 7, 2026" | "Period Mar 8 - Apr 7, 2026"
  to_april        | "Period Mar 8 - Apr 7, 2026" | "Period Apr 8 - May 7, 2026"
  to_december     | november                     | december
}

pub fn read_dated(earlier: Str, later: Str, periods: Periods) -> Reading {
  read_texts("{periods.earlier}\n{earlier}", "{periods.later}\n{later}")
}

pub fn read_danas(earlier: Str, later: Str, periods: Periods = :to_december) -> Reading {
  read_dated("{dana}\n{earlier}", "{dana}\n{later}", periods)
}

// Dana's bills for February and March, with these lines below her plan.
pub fn read_extras(earlier: Str, later: Str) -> Reading {
  read_danas("{start}\n{earlier}", "{start}\n{later}", periods: :to_march)
}

// What her next bill then has besides the plan.
pub fn extras(earlier: Str, later: Str) -> Int { forecast(read_extras(earlier, later)) - 4500 }

pub fn compared(reading: Reading) -> Comparison {
  compare(reading.earlier.bill, reading.later.bill)
}

pub fn forecast(reading: Reading) -> Int { likely_total(reading.later.bill) }

pub fn overlaps_in(reading: Reading) -> List<Overlap> {
  overlaps(reading.earlier.bill.charges + reading.later.bill.charges)
}

pub fn doubled(reading: Reading) -> List<Text> { overlaps_in(reading).map(it => it.days.text()) }

pub fn events(reading: Reading) -> List<Text> {
  compared(reading).changes.map(it => "{it.event.name} {it.amount()}")
}

pub fn warnings(reading: Reading) -> List<Text> {
  cautions(compared(reading), People { owners: reading.owners }, reading)
}
