// An insurance claim has an add-on's words, and a buyout has a device payment's. So a line that's
// new this month is taken to be monthly only if something else says so.
import ../aliases { find_aliases, identity_of }
import ../bill { Charge }
import ../days { Day, Span }
import ./items { Item }
import ./months { days_billed, months_so_far }
import ./sheet { Sheet }
import ./sides { Both }
import ./tally { add_up_alike, tally }

// Last month's lines are taken as corrected, so one that the family called one-time vouches for
// nothing. This month's are taken as guessed, since it's the guesses that are in doubt.
pub fn doubt_newcomers(edit sheets: Both<Sheet>, today: Day) {
  claim add_up_alike(sheets, old sheets)

  last_bill = sheets.earlier.corrected()
  month = months_so_far(last_bill, sheets.later, today).later
  doubt_new_items(edit sheets.later.items, last_bill.items, month)
}

fn doubt_new_items(edit items: List<Item>, last_bill: [Item], month: Span) {
  claim tally(items) == tally(old items)

  (before, own) = (monthly_charges(last_bill), monthly_charges(items))
  aliases = find_aliases(before, own)
  old_charges = Map.of(before, charge => (identity_of(charge), charge))
  var names = Set.of(before.map(charge => charge.name)), doubtful = List<Int>()
  for index, item in items {
    invariant every at in doubtful {
      0 <= at < items.size and items[at].charge.kind != :not_a_charge
    }

    charge = item.charge
    if not charge.kind.is_monthly { continue }

    identity = aliases.get(identity_of(charge)) else identity_of(charge)
    is_sure = charge.kind == :plan
      or (charge.kind == :tax and not item.is_unfamiliar())
      or says_that_it_repeats(item, month)
      or is_start_of_another(charge, own)
      or (old_charges.get(identity) is some(was) and not is_bought_out(was, charge))
    if is_sure { names.add(charge.name) } else { doubtful.push(index) }
  }

  // A sure line vouches for its namesakes, but two doubtful ones can't vouch for each other.
  for index in doubtful {
    edit charge = items[index].charge
    has_namesake = not charge.name.is_empty() and names.has(charge.name)
    if not has_namesake and not charge.is_listed_as_one_time { charge.kind = :unclear }
  }
}

fn monthly_charges(items: [Item]) -> List<Charge> {
  items.map(item => item.charge).filter(charge => charge.kind.is_monthly)
}

fn says_that_it_repeats(item: Item, month: Span) -> Bool {
  charge = item.charge
  if item.says_monthly or item.is_under_monthly_heading { return true }
  if charge.installment is not none or charge.ends_on is not none { return true }

  span = days_billed(item, month) else return false
  span.has(month.last) or (span.is_month_long() and not charge.is_partial)
}

// A bill that's in advance has a partial month that's over, and then the first whole one.
fn is_start_of_another(charge: Charge, own_bill: [Charge]) -> Bool {
  charge.is_partial
    and own_bill.any(other => not other.is_partial and identity_of(other) == identity_of(charge))
}

// Counted payments that turn into some other sum with no count haven't just been renamed.
fn is_bought_out(was: Charge, now: Charge) -> Bool {
  was.installment is not none and now.installment is none and was.amount != now.amount
}
