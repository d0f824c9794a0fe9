// Reads two pasted bills together, and applies the family's corrections.
import ../bill { Bill, Charge, Kind }
import ../days { Day }
import ./bills { Bills, bills_keep_their_amounts, bills_of }
import ./calendar { calendars_of }
import ./counts { Trial, settle_counts }
import ./cycles { mark_long_partials }
import ./guesses { end_guessing, guess_kinds }
import ./items { Item }
import ./misfiled { refile_as_monthly }
import ./months { Months, find_months, first_clues_in }
import ./newcomers { doubt_newcomers }
import ./outline { outline, settle_payers }
import ./period { dating_rows }
import ./repeats { drop_sums }
import ./rows { Row, read_rows }
import ./sheet { Sheet, read_sheet }
import ./sides { Both }
import ./tally { Entry, are_sums_justified, charged, tally }

pub data Pasted {
  text: Text = "",
  // What the family says a line is, by its key.
  corrections: Map<Text, Kind> = Map(),
}

// A row with an amount. Its key outlasts edits to the rest of the bill.
pub data Line { key: Text, charge: Charge, guess: Kind, is_sum: Bool }

// A bill's charge is its line's, though perhaps with its days and its name filled in.
pub fn Line.is_for(self, charge: Charge) -> Bool {
  own = @charge
  (own.phone, own.label, own.amount, own.kind)
    == (charge.phone, charge.label, charge.amount, charge.kind)
}

pub type ReadBill {
  pub readonly bill: Bill,
  pub readonly lines: List<Line>,
  pub readonly has_total: Bool,
}
  // The bill has every line that's shown as a charge, and nothing else.
  claim @bill.charges.sum(it => it.amount)
    == @lines.sum(it => if it.charge.kind == :not_a_charge { 0 } else { it.charge.amount })
  claim are_sums_justified(@lines.map(entry_for), @bill.total)

spec fn entry_for(line: Line) -> Entry {
  Entry {
    amount: line.charge.amount,
    counts_as_read: line.guess != :not_a_charge,
    counts_as_corrected: line.charge.kind != :not_a_charge,
    is_sum: line.is_sum,
  }
}

// Until the family corrects a line, a bill that has had sums left out matches its total to the
// cent.
pub proof fn no_sum_is_left_out_in_vain(read: ReadBill) {
  require read.lines.any(line => line.is_sum)
    and read.lines.all(line => line.charge.kind == line.guess)
  claim read.bill.charges.sum(it => it.amount) == read.bill.total
}

// This goes by the lines, since a phone's only charge may have been taken for a heading.
pub fn ReadBill.has_phone(self, phone: Str) -> Bool { @lines.any(it => it.charge.phone == phone) }

pub data Reading { earlier: ReadBill, later: ReadBill, owners: Map<Text, Text> }

// `not_plans` has the `plan_key` of each line that the family has said isn't a plan.
pub fn read_bills(
  earlier: Pasted,
  later: Pasted,
  today: Day,
  not_plans: Set<Text> = Set(),
) -> Reading {
  pasted = Both { earlier, later }
  rows = settle_counts(pasted.map(it => read_rows(it.text)), today, tried => {
    trial = read_from_rows(tried, pasted, today, not_plans)
    Both { earlier: trial.earlier, later: trial.later }.zip(pasted, trials_of)
  })

  read_from_rows(rows, pasted, today, not_plans)
}

fn trials_of(read: ReadBill, pasted: Pasted) -> List<Trial> {
  read.lines.map(line => Trial { guess: line.guess, correction: pasted.corrections.get(line.key) })
}

fn read_from_rows(
  rows: Both<List<Row>>,
  pasted: Both<Pasted>,
  today: Day,
  not_plans: Set<Text>,
) -> Reading {
  var first_outline = outline(rows.earlier, pasted.earlier.corrections)
  var second_outline = outline(rows.later, pasted.later.corrections)
  settle_payers(edit first_outline, edit second_outline)
  calendars = calendars_of(dating_rows(first_outline), dating_rows(second_outline), today)
  var first = read_sheet(first_outline, calendars.0, not_plans: not_plans)
  var second = read_sheet(second_outline, calendars.1, not_plans: not_plans)
  drop_sums(edit first)
  drop_sums(edit second)
  mark_long_partials(edit first, second)
  mark_long_partials(edit second, first)

  // A guess about one charge helps with its namesakes, so there's a second round.
  for _ in 0..2 {
    invariant are_sums_justified(tally(first.items), first.stated_total)
    invariant are_sums_justified(tally(second.items), second.stated_total)

    so_far = months_so_far(first, second, today)
    guess_kinds(edit first.items, second.items, so_far.earlier)
    refile_as_monthly(edit second.items, first.items, so_far)
    guess_kinds(edit second.items, first.items, so_far.later)
  }

  end_guessing(edit first.items)
  end_guessing(edit second.items)
  named = named_plans(first.items) + named_plans(second.items)
  join_partials_to(named, edit first.items)
  join_partials_to(named, edit second.items)
  first_lines = correct(edit first.items)
  doubt_newcomers(edit second.items, first.items, months_so_far(first, second, today).later)
  second_lines = correct(edit second.items)
  Bills { earlier: before, later: after } = bills_of(first, second, today)
  proof bills_keep_their_amounts(first, second, today)
  Reading {
    earlier: ReadBill {
      bill: before,
      lines: first_lines,
      has_total: first.stated_total is not none,
    },
    later: ReadBill {
      bill: after,
      lines: second_lines,
      has_total: second.stated_total is not none,
    },
    owners: Map.of(
      first.owners.map((a, b) => (a, b)) + second.owners.map((a, b) => (a, b)),
      it => it,
    ),
  }
}

fn months_so_far(first: Sheet, second: Sheet, today: Day) -> Months {
  find_months(first_clues_in(first), first_clues_in(second), today)
}

fn correct(edit items: List<Item>) -> List<Line> {
  claim result.map(entry_for) == tally(old items)
  claim charged(items)
    == result.sum(it => if it.charge.kind == :not_a_charge { 0 } else { it.charge.amount })

  lines = items.map(line_of)
  for edit item in items { item.charge = item.corrected() }
  lines
}

fn line_of(item: Item) -> Line {
  Line { key: item.key, charge: item.corrected(), guess: item.charge.kind, is_sum: item.is_sum }
}

// The whole months that only the family knew to be plans.
fn named_plans(items: [Item]) -> List<Charge> {
  items.map(line_of)
    .filter(
      line => line.charge.kind == :plan and line.guess != :plan and not line.charge.is_partial
    )
    .map(line => line.charge)
}

// Without its partial charges a plan's doubled days would be missed, and without its credits they'd
// be made up.
fn join_partials_to(plans: [Charge], edit items: List<Item>) {
  claim tally(items) == tally(old items)

  for edit item in items {
    if not item.charge.is_partial or item.charge.kind == :not_a_charge { continue }
    if item.charge.is_never_a_plan { continue }
    if plans.any(plan => plan.phone == item.charge.phone and plan.name == item.charge.name) {
      item.charge.kind = :plan
    }
  }
}
