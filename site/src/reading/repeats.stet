// Hands a bill's lines to the search for sums, and leaves out the ones that it finds.
import ../money { Cents }
import ./items { Item }
import ./sheet { Sheet }
import ./sums { find_sums, sum_without }
import ./tally { are_sums_justified, rest_of, tally }

pub fn without_sums(take sheet: Sheet) -> Sheet {
  proved require every item in sheet.items { not item.is_sum }
  claim are_sums_justified(tally(result.items), result.stated_total)
  claim every item in result.items {
    if item.is_sum { item.is_unfamiliar() }
  }

  total = sheet.possible_total else return sheet
  var found = with_sums_marked(sheet.items, total, sheet.owners)

  // A charge that was taken for a heading may be what keeps the rest from matching.
  if found is none and sheet.items.any(item => item.kind_if_no_heading is not none) {
    found = with_sums_marked(sheet.items.map(item => item.as_no_heading()), total, sheet.owners)
  }

  if found is some(items) and items.any(item => item.is_sum) {
    Sheet { ..sheet, items, stated_total: total }
  } else {
    sheet
  }
}

// The family's corrections say which lines have to match the total, but one that spoils the match
// doesn't make the sums charges.
fn with_sums_marked(items: [Item], total: Cents, owners: Map<Text, Text>) -> List<Item>? {
  proved require every item in items { not item.is_sum }
  claim if result is some(marked) { are_sums_justified(tally(marked), total) }
  claim if result is some(marked) {
    every item in marked {
      if item.is_sum { item.is_unfamiliar() }
    }
  }

  if search(items, total, owners, is_corrected: true) is some(marked) { return marked }
  if items.all(item => item.correction is none) { return none }
  search(items, total, owners, is_corrected: false)
}

// A sum that the family has made a charge is still guessed to be a sum, so that the others stay
// out.
fn search(items: [Item], total: Cents, owners: Map<Text, Text>, is_corrected: Bool) -> List<Item>? {
  proved require every item in items { not item.is_sum }
  claim if result is some(marked) { rest_of(tally(marked), is_corrected) == total }
  claim if result is some(marked) {
    every item in marked {
      if item.is_sum { item.charge.kind == :not_a_charge and item.is_unfamiliar() }
    }
  }

  counted = items.filter(item => counts(item, is_corrected))
  charges = counted.map(item => if is_corrected { item.corrected() } else { item.charge })
  suspects = List.filled_by(counted.size, at => at).filter(at => counted[at].is_unfamiliar())
  sums = try find_sums(charges, suspects, total, owners)
  var marked = List<Item>(), at = 0
  for done, item in items {
    invariant at == items[..done].count(it => counts(it, is_corrected))
    invariant rest_of(tally(marked), is_corrected) == sum_without(charges, sums, at)
    invariant every it in marked {
      if it.is_sum { it.charge.kind == :not_a_charge and it.is_unfamiliar() }
    }

    is_counted = counts(item, is_corrected)
    proof filter_join(items[..done], items[done..], it => counts(it, is_corrected))
    proof filter_join([item], items[done + 1..], it => counts(it, is_corrected))
    prove items[done..] == [item] + items[done + 1..]
    prove if is_counted { at < counted.size and counted[at] == item }
    marked.push(if is_counted and sums.has(at) { item.as_a_sum() } else { item })
    if is_counted { at += 1 }
  }

  marked
}

fn counts(item: Item, is_corrected: Bool) -> Bool {
  kind = if is_corrected { item.correction else item.charge.kind } else { item.charge.kind }
  kind != :not_a_charge
}
