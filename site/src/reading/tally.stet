// What each line adds to its bill. The proofs follow this from the search for sums to the bill.
import ../money { Cents }
import ./items { Item }
import ./sheet { Sheet }
import ./sides { Both }

pub data Entry { amount: Cents, counts_as_read: Bool, counts_as_corrected: Bool, is_sum: Bool }

pub spec fn entry_of(item: Item) -> Entry {
  Entry {
    amount: item.charge.amount,
    counts_as_read: item.charge.kind != :not_a_charge,
    counts_as_corrected: (item.correction else item.charge.kind) != :not_a_charge,
    is_sum: item.is_sum,
  }
}

pub spec fn tally(items: [Item]) -> [Entry] { items.map(entry_of) }

// A step may change what sort of charge a line is, but not whether it's one, or for how much.
pub spec fn add_up_alike(a: Both<Sheet>, b: Both<Sheet>) -> Bool {
  tally(a.earlier.items) == tally(b.earlier.items)
    and tally(a.later.items) == tally(b.later.items)
    and a.earlier.stated_total == b.earlier.stated_total
    and a.later.stated_total == b.later.stated_total
}

pub spec fn charged(items: [Item]) -> Int {
  items.sum(item => if item.charge.kind == :not_a_charge { 0 } else { item.charge.amount })
}

// What the lines that aren't sums come to.
pub spec fn rest_of(entries: [Entry], is_corrected: Bool) -> Int {
  entries.sum(entry => part_in_rest(entry, is_corrected))
}

pub spec fn part_in_rest(entry: Entry, is_corrected: Bool) -> Int {
  counts = if is_corrected { entry.counts_as_corrected } else { entry.counts_as_read }
  if counts and not entry.is_sum { entry.amount } else { 0 }
}

// Lines are left out as sums only if the rest, as read or as corrected, then match the total.
pub spec fn are_sums_justified(entries: [Entry], total: Cents?) -> Bool {
  if not entries.any(entry => entry.is_sum) { return true }
  entries.all(entry => not (entry.is_sum and entry.counts_as_read))
    and total is some(amount)
    and (rest_of(entries, false) == amount or rest_of(entries, true) == amount)
}
