// Makes the two bills, once it's settled what each of their lines is.
import ../bill { Bill, Charge, sum_of, without_fees }
import ../days { Day, Span }
import ../forecast { forecast_ignores_fees, likely_total }
import ./items { Item }
import ./lead_ins { earlier_with_lead_ins, later_with_lead_ins, lead_ins_ignore_fees }
import ./months { clues_in, days_billed, find_months, is_a_clue }
import ./omissions { days_ignore_fees, fill_in_days, name_credits, names_ignore_fees }
import ./sheet { Sheet }
import ./sides { Both }
import ./tally { charged }

pub fn bills_of(first: Sheet, second: Sheet, today: Day) -> Both<Bill> {
  months = find_months(clues_in(first), clues_in(second), today)
  before = dated_charges(first.items, months.earlier)
  after = dated_charges(second.items, months.later)
  earlier = name_credits(earlier_with_lead_ins(before, after), before + after)
  later = name_credits(later_with_lead_ins(before, after), before + after)
  Both {
    earlier: bill_of(first, earlier, months.earlier, months.is_assumed),
    later: bill_of(second, later, months.later, months.is_assumed),
  }
}

fn dated_charges(items: [Item], month: Span) -> List<Charge> {
  fill_in_days(charges_of(items, month), month)
}

fn charges_of(items: [Item], month: Span) -> List<Charge> {
  items.filter(item => item.charge.kind != :not_a_charge).map(item => charge_of(item, month))
}

fn charge_of(item: Item, month: Span) -> Charge {
  Charge { ..item.charge, days: days_billed(item, month) }
}

fn bill_of(sheet: Sheet, charges: [Charge], month: Span, is_month_assumed: Bool) -> Bill {
  Bill { charges, total: sheet.stated_total else sum_of(charges), month, is_month_assumed }
}

// No cent is lost or gained on the way from a sheet to its bill.
pub proof fn bills_keep_their_amounts(first: Sheet, second: Sheet, today: Day) {
  require bills_of(first, second, today) returns _

  spec bills = bills_of(first, second, today)
  claim bills.earlier.charges.sum(it => it.amount) == charged(first.items)
  claim bills.later.charges.sum(it => it.amount) == charged(second.items)
  claim if first.stated_total is some(total) { bills.earlier.total == total }
  claim if second.stated_total is some(total) { bills.later.total == total }

  spec months = find_months(clues_in(first), clues_in(second), today)
  spec before = dated_charges(first.items, months.earlier)
  spec after = dated_charges(second.items, months.later)

  // Each step keeps the sum, on both bills.
  dates_keep_amounts(first.items, months.earlier)
  dates_keep_amounts(second.items, months.later)
  prove earlier_with_lead_ins(before, after).sum(it => it.amount) == before.sum(it => it.amount)
  prove later_with_lead_ins(before, after).sum(it => it.amount) == after.sum(it => it.amount)
  names_keep_amounts(earlier_with_lead_ins(before, after), before + after)
  names_keep_amounts(later_with_lead_ins(before, after), before + after)
}

proof fn dates_keep_amounts(items: [Item], month: Span) {
  require dated_charges(items, month) returns _
  claim dated_charges(items, month).sum(it => it.amount) == charged(items)

  prove charges_of(items, month).sum(it => it.amount) == charged(items)
}

proof fn names_keep_amounts(charges: [Charge], both_bills: [Charge]) {
  require name_credits(charges, both_bills) returns _
  claim name_credits(charges, both_bills).sum(it => it.amount) == charges.sum(it => it.amount)
}

// Two sheets that differ only in their totals, and in lines that are one-time, a balance or
// unclear.
spec fn are_alike(a: Sheet, b: Sheet) -> Bool {
  a.period == b.period and monthly_items(a.items) == monthly_items(b.items)
}

spec fn monthly_items(items: [Item]) -> [Item] { items.filter(item => item.charge.kind.is_monthly) }

// Put any number of fees anywhere on either bill, with any dates and amounts. Each bill is for the
// month that it was, and the forecast is what it was.
pub proof fn fees_change_nothing(
  first: Sheet,
  second: Sheet,
  padded_first: Sheet,
  padded_second: Sheet,
  today: Day,
) {
  require are_alike(first, padded_first) and are_alike(second, padded_second)
  require bills_of(first, second, today) returns _
  require bills_of(padded_first, padded_second, today) returns _
  require likely_total(bills_of(first, second, today).later) returns _
  require likely_total(bills_of(padded_first, padded_second, today).later) returns _

  spec plain = bills_of(first, second, today)
  spec padded = bills_of(padded_first, padded_second, today)
  claim padded.earlier.month == plain.earlier.month and padded.later.month == plain.later.month
  claim likely_total(padded.later) == likely_total(plain.later)

  clues_ignore_fees(first, padded_first)
  clues_ignore_fees(second, padded_second)
  spec months = find_months(clues_in(first), clues_in(second), today)
  prove find_months(clues_in(padded_first), clues_in(padded_second), today) == months
  spec before = dated_charges(first.items, months.earlier)
  spec after = dated_charges(second.items, months.later)
  spec padded_before = dated_charges(padded_first.items, months.earlier)
  spec padded_after = dated_charges(padded_second.items, months.later)
  dates_ignore_fees(first.items, padded_first.items, months.earlier)
  dates_ignore_fees(second.items, padded_second.items, months.later)
  lead_ins_ignore_fees(before, after, padded_before, padded_after)
  names_ignore_fees(
    later_with_lead_ins(before, after),
    before + after,
    later_with_lead_ins(padded_before, padded_after),
    padded_before + padded_after,
  )
  prove padded.later.month == plain.later.month
  prove without_fees(padded.later.charges) == without_fees(plain.later.charges)
  forecast_ignores_fees(plain.later, padded.later)
}

proof fn clues_ignore_fees(a: Sheet, b: Sheet) {
  require are_alike(a, b)
  claim clues_in(a) == clues_in(b)

  clues_are_monthly(a.items)
  clues_are_monthly(b.items)
}

proof fn clues_are_monthly(items: [Item]) {
  claim items.filter(is_a_clue) == monthly_items(items).filter(is_a_clue)

  if not items.is_empty() { clues_are_monthly(items[1..]) }
}

proof fn dates_ignore_fees(a: [Item], b: [Item], month: Span) {
  require monthly_items(a) == monthly_items(b)
  require dated_charges(a, month) returns _ and dated_charges(b, month) returns _
  claim without_fees(dated_charges(a, month)) == without_fees(dated_charges(b, month))

  // Each line is dated by itself, and after that only the plans lend their days.
  charges_keep_fees(a, month)
  charges_keep_fees(b, month)
  days_ignore_fees(charges_of(a, month), charges_of(b, month), month)
}

proof fn charges_keep_fees(items: [Item], month: Span) {
  require charges_of(items, month) returns _
  claim without_fees(charges_of(items, month))
    == monthly_items(items).map(item => charge_of(item, month))
}
