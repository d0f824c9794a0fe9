// Dana's bills for the months that begin on Nov 8 and Dec 8, and what the page makes of them.
import ../comparison { compare }
import ../double_billing { overlaps }
import ../forecast { likely_total }
import ../reading/both { Pasted, Reading, read_bills }
import ./charges { on }

pub const november = "Billing period Nov 8 - Dec 7, 2026"
pub const december = "Billing period Dec 8, 2026 - Jan 7, 2027"
pub const start = "Unlimited Start $45.00"

// A change to Unlimited Plus on Nov 20, without its credit.
pub const upgrade = "Unlimited Plus Nov 20 - Dec 7 $39.00\nUnlimited Plus $65.00"

pub fn read_texts(earlier: Str, later: Str) -> Reading {
  read_bills(Pasted { text: earlier }, Pasted { text: later }, on(12, 31))
}

pub fn read_danas(later: Str, earlier: Str = start) -> Reading {
  read_texts("{november}\nDana 555-010-4417\n{earlier}", "{december}\nDana 555-010-4417\n{later}")
}

pub fn forecast(reading: Reading) -> Int { likely_total(reading.later.bill) }

pub fn doubled(reading: Reading) -> List<Text> {
  overlaps(reading.earlier.bill.charges + reading.later.bill.charges).map(it => it.days.text())
}

pub fn events(reading: Reading) -> List<Text> {
  changes = compare(reading.earlier.bill, reading.later.bill).changes
  changes.map(it => "{it.event.name} {it.amount()}")
}
