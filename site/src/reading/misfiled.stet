// A heading stays in force until the next one, so a monthly line that has no heading of its own may
// seem to be among the one-time charges. Last month's bill shows that it isn't.
import ../bill { Charge, whole_account }
import ../days { date_of }
import ./items { Item }
import ./lead_ins { is_whole_month }
import ./months { Months }
import ./omissions { fill_in_days }
import ./tally { tally }
import ./wording

pub fn refile_as_monthly(edit items: List<Item>, last_bill: [Item], months: Months) {
  claim tally(items) == tally(old items)

  suspects = List.filled_by(items.size, at => at).filter(at => could_be_misfiled(items[at]))
  if suspects.is_empty() { return }

  before = fill_in_days(last_bill.map(item => item.corrected()), months.earlier)
  var billed =
    Set.of(items.map(item => item.corrected()).filter(may_be_whole).map(it => slot(it, it.phone)))

  // Only one copy can be the monthly one, and it mustn't matter which is listed first.
  for at in suspects.sorted_by(it => precedence(items[it].charge)) {
    item = copy items[at]
    if billed.has(slot(item.charge, item.charge.phone)) { continue }
    was = before.first_where(
      it => is_last_months(it, item)
        and not billed.has(slot(item.charge, it.phone))
        and not is_for_the_past(item, it, months)
    ) else continue

    items[at].charge = Charge { ..item.charge, kind: was.kind, is_listed_as_one_time: false }
    billed.add(slot(item.charge, item.charge.phone))
  }
}

// Nothing but its heading says that it's one-time.
fn could_be_misfiled(item: Item) -> Bool {
  charge = item.charge
  charge.is_listed_as_one_time
    and item.correction is none
    and charge.kind != :not_a_charge
    and (item.kind_by_words.is_monthly or item.kind_by_words == :unclear)
    and not charge.is_partial
    and not wording.says_one_time(charge.label)
}

// An unfamiliar line may yet be guessed to be monthly.
fn may_be_whole(charge: Charge) -> Bool {
  (charge.kind.is_monthly or charge.kind == :unclear)
    and not (charge.is_partial or charge.is_listed_as_one_time)
}

// A discount may have the same name as the thing that it's taken off.
fn slot(charge: Charge, phone: Str) -> (Text, Text, Bool) {
  (phone, charge.name, charge.amount < 0)
}

// The latest of a series comes first, and then a line that has dates.
fn precedence(charge: Charge) -> (Int, Bool) {
  (-(charge.installment?.number else 0), charge.days is none)
}

fn is_last_months(was: Charge, item: Item) -> Bool {
  now = item.charge
  if was.amount != now.amount or was.name != now.name { return false }
  if was.phone != now.phone and was.phone != whole_account { return false }
  if was.kind == :plan and now.is_never_a_plan { return false }

  // With neither line known to be monthly, they may be one fee that's on both bills.
  says_monthly = item.says_monthly or (now.days is some(span) and span.is_month_long())
  (is_whole_month(was) or (was.kind == :unclear and may_be_whole(was) and says_monthly))
    and wording.full_name_of(was.label) == wording.full_name_of(now.label)
}

// A line may give its month by a count, by its days, by one date or by name.
fn is_for_the_past(item: Item, was: Charge, months: Months) -> Bool {
  (now, month) = (item.charge, months.later)
  if now.installment is some(count)
      and was.installment is some(paid)
      and count.number <= paid.number {
    return true
  }

  if months.is_assumed { return false }
  if now.days is some(span) {
    return span.last <= max(month.first, was.days?.last else month.first)
  }

  if item.date is some(day) { return day < month.first }

  named = wording.months_named(now.label)
  not (named.is_empty()
    or named.has(date_of(month.first).month)
    or named.has(date_of(month.last).month))
}
