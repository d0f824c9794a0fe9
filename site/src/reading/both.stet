// Reads two pasted bills together, and applies the family's corrections. A bill's text becomes
// rows, then an outline, then a sheet of items, and at last a bill. `read_from_rows` has the order.
import ../bill { Bill, Charge, Kind }
import ../days { Day }
import ./bills { bills_keep_their_amounts, bills_of }
import ./calendar { calendars_of }
import ./counts { Trial, settle_counts }
import ./cycles { mark_long_partials }
import ./guesses { make_guesses }
import ./named_plans { join_partials_to_named_plans }
import ./newcomers { doubt_newcomers }
import ./outline { outline, settle_payers }
import ./period { dating_rows }
import ./repeats { without_sums }
import ./rows { Row, read_rows }
import ./sheet { Sheet, read_sheet }
import ./sides { Both }
import ./tally { Entry, are_sums_justified, charged, tally }

pub data Pasted {
  text: Text = "",
  // What the family says a line is, by its key.
  corrections: Map<Text, Kind> = Map(),
}

// A row with an amount. Its key outlasts edits to the rest of the bill.
pub data Line { key: Text, charge: Charge, guess: Kind, is_sum: Bool }

// A bill's charge is its line's, though perhaps with its days and its name filled in.
pub fn Line.is_for(self, charge: Charge) -> Bool {
  own = @charge
  (own.phone, own.label, own.amount, own.kind)
    == (charge.phone, charge.label, charge.amount, charge.kind)
}

pub type ReadBill {
  pub readonly bill: Bill,
  pub readonly lines: List<Line>,
  pub readonly has_total: Bool,
}
  // The bill has every line that's shown as a charge, and nothing else.
  claim @bill.charges.sum(it => it.amount)
    == @lines.sum(it => if it.charge.kind == :not_a_charge { 0 } else { it.charge.amount })
  claim are_sums_justified(@lines.map(entry_for), @bill.total)

spec fn entry_for(line: Line) -> Entry {
  Entry {
    amount: line.charge.amount,
    counts_as_read: line.guess != :not_a_charge,
    counts_as_corrected: line.charge.kind != :not_a_charge,
    is_sum: line.is_sum,
  }
}

// Until the family corrects a line, a bill that has had sums left out matches its total to the
// cent.
pub proof fn no_sum_is_left_out_in_vain(read: ReadBill) {
  require read.lines.any(line => line.is_sum)
    and read.lines.all(line => line.charge.kind == line.guess)
  claim read.bill.charges.sum(it => it.amount) == read.bill.total
}

// This goes by the lines, since a phone's only charge may have been taken for a heading.
pub fn ReadBill.has_phone(self, phone: Str) -> Bool { @lines.any(it => it.charge.phone == phone) }

pub data Reading { earlier: ReadBill, later: ReadBill, owners: Map<Text, Text> }

// `not_plans` has the `plan_key` of each line that the family has said isn't a plan.
pub fn read_bills(
  earlier: Pasted,
  later: Pasted,
  today: Day,
  not_plans: Set<Text> = Set(),
) -> Reading {
  pasted = Both { earlier, later }

  // Counts come first, since one changes what its row is, and even whether that heads a phone. To
  // settle a doubtful one, the bills are read through once on trial.
  rows = settle_counts(
    pasted.map(it => read_rows(it.text)),
    today,
    tried => trials_of(read_from_rows(tried, pasted, today, not_plans), pasted),
  )
  read_from_rows(rows, pasted, today, not_plans)
}

fn trials_of(reading: Reading, pasted: Both<Pasted>) -> Both<List<Trial>> {
  lines = Both { earlier: reading.earlier.lines, later: reading.later.lines }
  lines.zip(pasted, (own, bill) => own.map(it => Trial {
    guess: it.guess,
    correction: bill.corrections.get(it.key),
  }))
}

fn read_from_rows(
  rows: Both<List<Row>>,
  pasted: Both<Pasted>,
  today: Day,
  not_plans: Set<Text>,
) -> Reading {
  // A row's phone is part of its key, so the corrections are found as the rows are placed.
  var outlines = rows.zip(pasted, (own, bill) => outline(own, bill.corrections))
  settle_payers(edit outlines)

  // Only a row's place shows whether it dates its bill, and one bill may give the other's year.
  calendars = calendars_of(outlines.map(dating_rows), today)

  // Sums go before any guess, or one that's the same on both bills would be taken to be monthly.
  var sheets = outlines.zip(
    calendars,
    (own, calendar) => without_sums(read_sheet(own, calendar, not_plans: not_plans)),
  )

  // The guesses treat a partial month differently from a whole one.
  mark_long_partials(edit sheets)
  make_guesses(edit sheets, today)

  // These two overrule the guesses, so no guess may follow them. A partial month that has joined
  // its plan is then no newcomer to doubt.
  join_partials_to_named_plans(edit sheets)
  doubt_newcomers(edit sheets, today)

  finish(sheets, today)
}

// The lines show each guess beside its correction, while the bills have only what was corrected.
fn finish(sheets: Both<Sheet>, today: Day) -> Reading {
  proved require are_sums_justified(tally(sheets.earlier.items), sheets.earlier.stated_total)
  proved require are_sums_justified(tally(sheets.later.items), sheets.later.stated_total)

  corrected = sheets.map(it => it.corrected())
  bills = bills_of(corrected.earlier, corrected.later, today)
  proof bills_keep_their_amounts(corrected.earlier, corrected.later, today)
  Reading {
    earlier: with_lines(bills.earlier, sheets.earlier),
    later: with_lines(bills.later, sheets.later),
    owners: Map.of(
      sheets.earlier.owners.map((a, b) => (a, b)) + sheets.later.owners.map((a, b) => (a, b)),
      it => it,
    ),
  }
}

fn with_lines(take bill: Bill, sheet: Sheet) -> ReadBill {
  proved require are_sums_justified(tally(sheet.items), sheet.stated_total)
  proved require bill.charges.sum(it => it.amount) == charged(sheet.corrected().items)
  proved require if sheet.stated_total is some(total) { bill.total == total }

  ReadBill { bill, lines: lines_of(sheet), has_total: sheet.stated_total is not none }
}

fn lines_of(sheet: Sheet) -> List<Line> {
  claim result.map(entry_for) == tally(sheet.items)
  claim charged(sheet.corrected().items)
    == result.sum(it => if it.charge.kind == :not_a_charge { 0 } else { it.charge.amount })

  sheet.items.map(it => Line {
    key: it.key,
    charge: it.corrected(),
    guess: it.charge.kind,
    is_sum: it.is_sum,
  })
}
