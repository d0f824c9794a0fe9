// Reads two pasted bills together, and applies the family's corrections.
import ../bill { Bill, Charge, Kind }
import ../days { Day }
import ../money { Cents }
import ./bills { Bills, bills_of }
import ./calendar { calendars_of }
import ./cycles { mark_long_partials }
import ./guesses { guess_kinds }
import ./months { Months, find_months, first_clues_in }
import ./newcomers { doubt_newcomers }
import ./outline { outline }
import ./rows { read_rows }
import ./sheet { Item, Sheet, dating_rows, read_sheet }
import ./sums { find_sums }

pub table Side | title: Str {
  earlier      | "Last month's bill"
  later        | "This month's bill"
}

pub data Pasted {
  text: Text = "",
  // What the family says a line is, by its key.
  corrections: Map<Text, Kind> = Map(),
}

// A row with an amount. Its key outlasts edits to the rest of the bill.
pub data Line { key: Text, charge: Charge, guess: Kind }

// A bill's charge is its line's, though perhaps with its days and its name filled in.
pub fn Line.is_for(self, charge: Charge) -> Bool {
  own = @charge
  (own.phone, own.label, own.amount, own.kind)
    == (charge.phone, charge.label, charge.amount, charge.kind)
}

pub data ReadBill { bill: Bill, lines: List<Line>, has_total: Bool }

// This goes by the lines, since a phone's only charge may have been taken for a heading.
pub fn ReadBill.has_phone(self, phone: Str) -> Bool { @lines.any(it => it.charge.phone == phone) }

pub data Reading {
  earlier: ReadBill,
  later: ReadBill,
  owners: Map<Text, Text>,
  are_dates_assumed: Bool,
}

// `not_plans` has the `plan_key` of each line that the family has said isn't a plan.
pub fn read_bills(
  earlier: Pasted,
  later: Pasted,
  today: Day,
  not_plans: Set<Text> = Set(),
) -> Reading {
  first_outline = outline(read_rows(earlier.text), earlier.corrections)
  second_outline = outline(read_rows(later.text), later.corrections)
  calendars = calendars_of(dating_rows(first_outline), dating_rows(second_outline), today)
  var first = read_sheet(first_outline, calendars.0, not_plans: not_plans)
  var second = read_sheet(second_outline, calendars.1, not_plans: not_plans)
  drop_sums(edit first)
  drop_sums(edit second)
  mark_long_partials(edit first, second)
  mark_long_partials(edit second, first)

  // A guess about one charge helps with its namesakes, so there's a second round.
  for _ in 0..2 {
    so_far = months_so_far(first, second, today)
    guess_kinds(edit first.items, second.items, so_far.earlier)
    guess_kinds(edit second.items, first.items, so_far.later)
  }

  named = named_plans(first.items) + named_plans(second.items)
  join_partials_to(named, edit first.items)
  join_partials_to(named, edit second.items)
  first_lines = correct(edit first.items)
  doubt_newcomers(edit second.items, first.items, months_so_far(first, second, today).later)
  second_lines = correct(edit second.items)
  Bills { earlier: before, later: after, are_dates_assumed } = bills_of(first, second, today)
  Reading {
    earlier: ReadBill {
      bill: before,
      lines: first_lines,
      has_total: first.stated_total is not none,
    },
    later: ReadBill {
      bill: after,
      lines: second_lines,
      has_total: second.stated_total is not none,
    },
    owners: Map.of(
      first.owners.map((a, b) => (a, b)) + second.owners.map((a, b) => (a, b)),
      it => it,
    ),
    are_dates_assumed,
  }
}

fn months_so_far(first: Sheet, second: Sheet, today: Day) -> Months {
  find_months(first_clues_in(first), first_clues_in(second), today)
}

fn correct(edit items: List<Item>) -> List<Line> {
  lines = items.map(line_of)
  for edit item in items { item.charge = item.corrected() }
  lines
}

fn line_of(item: Item) -> Line {
  Line { key: item.key, charge: item.corrected(), guess: item.charge.kind }
}

fn drop_sums(edit sheet: Sheet) {
  total = sheet.possible_total else return

  // A charge that was taken for a heading may be what keeps the rest from matching.
  var readings: List<List<Item>> = [sheet.items]
  if sheet.items.any(item => item.kind_if_no_heading is not none) {
    readings.push(sheet.items.map(item => item.as_no_heading()))
  }

  for items in readings {
    var found = sums_among(items, total, sheet.owners)

    // A correction that spoils the match doesn't make the sums charges.
    if found is none and items.any(item => item.correction is not none) {
      found = sums_among(items.map(item => Item { ..item, correction: none }), total, sheet.owners)
    }

    sums = found else continue
    if sums.is_empty() { return }

    (sheet.items, sheet.stated_total) = (items, total)
    for at in sums { sheet.items[at].charge.kind = :not_a_charge }
    return
  }
}

// The family's corrections say which lines have to match the total. A sum that they've made a
// charge is still guessed to be a sum, so that the other sums stay out.
fn sums_among(items: [Item], total: Cents, owners: Map<Text, Text>) -> List<Int>? {
  var charges = List<Charge>(), places = List<Int>(), suspects = List<Int>()
  for at, item in items {
    charge = item.corrected()
    if charge.kind == :not_a_charge { continue }
    if item.is_unfamiliar() { suspects.push(charges.size) }
    charges.push(charge)
    places.push(at)
  }

  (try find_sums(charges, suspects, total, owners)).map(at => places[at])
}

// The whole months that only the family knew to be plans.
fn named_plans(items: [Item]) -> List<Charge> {
  items.map(line_of)
    .filter(
      line => line.charge.kind == :plan and line.guess != :plan and not line.charge.is_partial
    )
    .map(line => line.charge)
}

// Without its partial charges a plan's doubled days would be missed, and without its credits they'd
// be made up.
fn join_partials_to(plans: [Charge], edit items: List<Item>) {
  for edit item in items {
    if not item.charge.is_partial or item.charge.kind == :not_a_charge { continue }
    if item.charge.is_never_a_plan { continue }
    if plans.any(plan => plan.phone == item.charge.phone and plan.name == item.charge.name) {
      item.charge.kind = :plan
    }
  }
}
