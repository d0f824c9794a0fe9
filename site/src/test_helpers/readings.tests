// Ways for a test to read two bills, and to see what the page makes of them.
import ../comparison { compare }
import ../double_billing { overlaps }
import ../forecast { likely_total }
import ../reading/both { Pasted, Reading, read_bills }
import ./charges { on }
import ./lines { dana, december, november }

pub fn read_texts(earlier: Str, later: Str) -> Reading {
  read_bills(Pasted { text: earlier }, Pasted { text: later }, on(12, 31))
}

pub fn read_danas(earlier: Str, later: Str) -> Reading {
  read_texts("{november}\n{dana}\n{earlier}", "{december}\n{dana}\n{later}")
}

pub fn forecast(reading: Reading) -> Int { likely_total(reading.later.bill) }

pub fn doubled(reading: Reading) -> List<Text> {
  overlaps(reading.earlier.bill.charges + reading.later.bill.charges).map(it => it.days.text())
}

pub fn events(reading: Reading) -> List<Text> {
  changes = compare(reading.earlier.bill, reading.later.bill).changes
  changes.map(it => "{it.event.name} {it.amount()}")
}
