// When the family corrects a whole month to Plan, that phone's partial months of the same name
// follow it on both bills.
import ../bill { Charge, Kind }
import ./items { Item }
import ./sheet { Sheet }
import ./sides { Both }
import ./tally { add_up_alike, tally }

pub fn join_partials_to_named_plans(edit sheets: Both<Sheet>) {
  claim add_up_alike(sheets, old sheets)

  named = named_plans(sheets.earlier.items) + named_plans(sheets.later.items)
  join_partials_to(named, edit sheets.earlier.items)
  join_partials_to(named, edit sheets.later.items)
}

// The whole months that only the family knew to be plans.
fn named_plans(items: [Item]) -> List<Charge> {
  items
    .filter(
      it => it.correction == Kind.plan and it.charge.kind != :plan and not it.charge.is_partial
    )
    .map(it => it.charge)
}

// Without its partial charges a plan's doubled days would be missed, and without its credits they'd
// be made up.
fn join_partials_to(plans: [Charge], edit items: List<Item>) {
  claim tally(items) == tally(old items)

  for edit item in items {
    if not item.charge.is_partial or item.charge.kind == :not_a_charge { continue }
    if item.charge.is_never_a_plan { continue }
    if plans.any(plan => plan.phone == item.charge.phone and plan.name == item.charge.name) {
      item.charge.kind = :plan
    }
  }
}
