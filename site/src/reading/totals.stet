// Finds a bill's total, and uses it to tell which headings and summaries are charges.
import ../money { Cents }
import ./items { Item, counted }
import ./outline { Placed }
import ./wording { Total }

pub data StatedTotal { amount: Cents, sort: Total }

pub fn find_total(placed: [Placed], items: [Item]) -> StatedTotal? {
  for sort in [Total.due, Total.this_month] {
    found = placed.first_where(it => gives(it, sort))
    if found?.row.amount is some(amount) { return StatedTotal { amount, sort } }
  }

  last = try placed.last_where(it => gives(it, :bare))
  amount = try last.row.amount

  // A bare "Total" at the foot of the last phone may be only that phone's.
  own = counted(items.filter(item => item.charge.phone == last.phone))
  if amount == own and own != counted(items) { none } else { StatedTotal { amount, sort: :bare } }
}

pub fn lone_bare_total(placed: [Placed]) -> Cents? {
  [only] = placed.filter(it => gives(it, :bare)) else return none
  only.row.amount
}

fn gives(placed: Placed, sort: Total) -> Bool {
  placed.row.amount is not none and wording.total_of(placed.row.label) == sort
}

// It may take every heading's amount to make up the total, or none of a first page's.
pub fn fit_to_total(edit items: List<Item>, total: Cents) {
  if counted(items) == total { return }

  unfolded = items.map(item => item.as_no_heading())
  if counted(unfolded) == total { items = unfolded } else { drop_summary(edit items, total) }
}

// A first page may repeat each section's sum far from its details. The total shows when it has.
fn drop_summary(edit items: List<Item>, total: Cents) {
  if counted(items) - counted(items.filter(is_summary)) != total { return }
  for edit item in items {
    if is_summary(item) { item.charge.kind = :not_a_charge }
  }
}

fn is_summary(item: Item) -> Bool {
  item.charge.phone.is_empty() and wording.section_of(item.charge.label) is not none
}
