// Reads one bill. Apart from how its dates are meant, what takes both bills is left to ./both.
import ../days { Span }
import ../money { Cents }
import ./balances { settle_balances }
import ./calendar { Calendar }
import ./items { Item, item_of }
import ./outline { Outline }
import ./period { period_of }
import ./totals { find_total, fit_to_total, lone_bare_total }
import ./wording { Total }

pub data Sheet {
  items: List<Item>,
  stated_total: Cents?,
  // The stated total, or else one that was taken for the last phone's though no other phone has
  // one.
  possible_total: Cents?,
  period: Span?,
  // Whose each phone is, where the bill says.
  owners: Map<Text, Text>,
}

// The sheet as the family has it, with each correction in place of its guess.
pub fn Sheet.corrected(self) -> Sheet {
  Sheet { ..self, items: @items.map(item => Item { ..item, charge: item.corrected() }) }
}

pub fn read_sheet(outline: Outline, calendar: Calendar, not_plans: Set<Text> = Set()) -> Sheet {
  claim every item in result.items { not item.is_sum }

  var items = outline.rows.filter_map(it => item_of(it, calendar, not_plans))
  total = find_total(outline.rows, items)

  // The balances come first, since the rest can't match the total while a paid one is counted.
  settle_balances(edit items, is_in_total: total?.sort != Total.this_month)
  if total is some(stated) { fit_to_total(edit items, stated.amount) }
  Sheet {
    items,
    stated_total: total?.amount,
    possible_total: total?.amount else lone_bare_total(outline.rows),
    period: period_of(outline, calendar),
    owners: outline.owners,
  }
}
