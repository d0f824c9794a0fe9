// An insurance claim has an add-on's words, and a buyout has a device payment's. So a line that's
// new this month is taken to be monthly only if something else says so.
import ../aliases { Identity, find_aliases, identity_of }
import ../bill { Charge }
import ../days { Span }
import ./months { days_billed }
import ./sheet { Item }

pub fn doubt_newcomers(edit items: List<Item>, last_bill: [Item], month: Span) {
  (before, own) = (monthly_charges(last_bill), monthly_charges(items))
  aliases = find_aliases(before, own)
  sure = items.filter(
    item => item.charge.kind is :plan | :tax
      or says_that_it_repeats(item, month)
      or is_start_of_another(item.charge, own)
      or was_on_last_bill(item.charge, before, aliases)
  )

  // Two doubtful lines can't vouch for each other.
  known = before + monthly_charges(sure)
  names = Set.of(known.map(charge => charge.name).filter(name => not name.is_empty()))
  for edit item in items {
    if not item.charge.is_one_time() and not names.has(item.charge.name) and not sure.has(item) {
      item.charge.kind = :unclear
    }
  }
}

fn monthly_charges(items: [Item]) -> List<Charge> {
  items.map(item => item.charge).filter(charge => charge.kind.is_monthly)
}

fn says_that_it_repeats(item: Item, month: Span) -> Bool {
  charge = item.charge
  if item.says_monthly or item.is_under_monthly_heading { return true }
  if charge.installment is not none or charge.ends_on is not none { return true }

  span = days_billed(item, month) else return false
  span.has(month.last) or (span.is_month_long() and not charge.is_partial)
}

// A bill that's in advance has a partial month that's over, and then the first whole one.
fn is_start_of_another(charge: Charge, own_bill: [Charge]) -> Bool {
  charge.is_partial
    and own_bill.any(other => not other.is_partial and identity_of(other) == identity_of(charge))
}

// Counted payments that turn into some other sum with no count have been bought out, not renamed.
fn was_on_last_bill(charge: Charge, before: [Charge], aliases: Map<Identity, Identity>) -> Bool {
  identity = aliases.get(identity_of(charge)) else identity_of(charge)
  before.any(
    was => identity_of(was) == identity and (was.installment is none or was.amount == charge.amount)
  )
}
