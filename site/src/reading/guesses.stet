// Decides what the charges with unfamiliar words are, from how they appear on the two bills.
import ../bill { Charge, Kind }
import ../days { Day, Span }
import ../double_billing { is_plan_charge }
import ../money { Cents }
import ./items { Item }
import ./misfiled { refile_as_monthly }
import ./months { months_so_far }
import ./sheet { Sheet }
import ./sides { Both }
import ./tally { add_up_alike, tally }
import ./wording

// An unknown monthly charge of $25 or more is likelier to be a plan than an add-on.
const cheapest_plan = 2500

pub fn has_a_plans_price(amount: Cents, days: Span) -> Bool {
  amount * 30 >= cheapest_plan * days.length()
}

pub fn make_guesses(edit sheets: Both<Sheet>, today: Day) {
  claim add_up_alike(sheets, old sheets)

  // A guess about one charge helps with its namesakes and may date a bill, so there's a second
  // round.
  for _ in 0..2 {
    invariant add_up_alike(sheets, old sheets)

    // Last month's goes first, since its monthly lines show which of this month's are misfiled.
    months = months_so_far(sheets.earlier, sheets.later, today)
    guess_kinds(edit sheets.earlier.items, sheets.later.items, months.earlier)
    refile_as_monthly(edit sheets.later.items, sheets.earlier.items, months)
    guess_kinds(edit sheets.later.items, sheets.earlier.items, months.later)
  }

  end_guessing(edit sheets.earlier.items)
  end_guessing(edit sheets.later.items)
}

fn guess_kinds(edit items: List<Item>, other_bill: [Item], month: Span) {
  claim tally(items) == tally(old items)

  // A line doesn't come every month for being like one of the other bill's fees.
  others =
    other_bill.map(item => item.charge).filter(it => it.kind is not :not_a_charge | :one_time)
  own = items.map(item => item.charge)
  plans = own.filter(is_plan_charge) + others.filter(is_plan_charge)
  for edit item in items {
    if is_loose_credit(item.charge) {
      item.charge.kind = guess_loose_credit(item, others)
    } else if item.charge.kind == :unclear {
      item.charge.kind = guess(item, own, others, month)
    } else if is_a_plans_credit(item.charge, plans) {
      item.charge.kind = :plan
    } else if is_tax_on_a_purchase(item.charge, own, others) {
      item.charge.kind = :one_time
    }
  }
}

// A few days of something unfamiliar may be a plan's, even among the one-time charges. Once the
// guesses have found no such thing, it's what the bill says that it is.
fn end_guessing(edit items: List<Item>) {
  claim tally(items) == tally(old items)

  for edit item in items {
    if item.charge.kind == :unclear and item.charge.is_listed_as_one_time {
      item.charge.kind = :one_time
    }
  }
}

// "Netflix credit" has an add-on's words, but it isn't for any of that add-on's days.
fn is_loose_credit(charge: Charge) -> Bool {
  charge.amount < 0 and not charge.is_partial and charge.kind is :plan | :add_on | :device
}

fn guess_loose_credit(item: Item, other_bill: [Charge]) -> Kind {
  if is_repeated(item.charge, other_bill) { return :discount }
  if item.charge.kind == :plan or item.charge.days is not none {
    item.charge.kind
  } else {
    :unclear
  }
}

// A credit for some days of "Magenta Military" has a discount's word only because its plan does.
fn is_a_plans_credit(charge: Charge, plans: [Charge]) -> Bool {
  if charge.kind != :discount or charge.amount >= 0 or charge.is_never_a_plan { return false }

  // With no change of plan beside it, "Student credit" is a discount even on a "Student plan".
  is_in_a_change = plans.any(plan => plan.phone == charge.phone and plan.is_partial)

  // The question is whether its other words name a discount, and any would with a count.
  charge.is_partial
    and is_in_a_change
    and plans.any(
      plan => plan.phone == charge.phone
        and wording.beyond(charge.name, plan.name) is some(rest)
        and wording.kind_of(rest, is_credit: true, has_count: false) != :discount
    )
}

fn is_repeated(charge: Charge, other_bill: [Charge]) -> Bool {
  not charge.is_partial
    and other_bill.any(
      other => other.phone == charge.phone
        and other.name == charge.name
        and other.amount == charge.amount
        and not other.is_listed_as_one_time
    )
}

// The tax on a new phone is due at once. It shows as a tax that the other bill doesn't have, on a
// phone that has bought something.
fn is_tax_on_a_purchase(charge: Charge, own_bill: [Charge], other_bill: [Charge]) -> Bool {
  if charge.kind != :tax or not wording.says_sales_tax(charge.label) { return false }
  if other_bill.any(other => other.name == charge.name) { return false }

  own_bill.any(other => other.phone == charge.phone and is_purchase(other))
}

fn is_purchase(charge: Charge) -> Bool {
  charge.amount > 0 and (charge.kind is :one_time | :unclear or charge.installment?.number == 1)
}

fn guess(item: Item, own_bill: [Charge], other_bill: [Charge], month: Span) -> Kind {
  charge = item.charge
  repeats = is_repeated(charge, other_bill)
  if charge.amount < 0 and repeats { return :discount }
  if (namesake(charge, own_bill) else namesake(charge, other_bill)) is some(other) {
    return other.kind
  }

  is_dated = not charge.is_partial and charge.days is some(span) and span.is_month_long()
  is_monthly = repeats or is_dated or item.is_under_monthly_heading
  if could_be_a_plan(charge, is_monthly, own_bill, month) { return :plan }
  if not is_monthly or charge.is_partial { return :unclear }
  if charge.amount < 0 { :discount } else { :add_on }
}

fn namesake(charge: Charge, known: [Charge]) -> Charge? {
  if charge.name.is_empty() { return none }
  found =
    try known.first_where(other => other.name == charge.name and is_a_model_for(charge, other))
  is_undated_credit = charge.amount < 0 and not charge.is_partial and charge.days is none
  if is_undated_credit and found.kind is :add_on | :device { none } else { found }
}

// What the family said of one phone's line mustn't keep another phone's from being a plan.
fn is_a_model_for(charge: Charge, other: Charge) -> Bool {
  other.kind.is_monthly
    and if charge.is_never_a_plan { other.kind != :plan } else { not other.is_never_a_plan }
}

// A plan that's missed can't be checked for double billing, so this leans toward yes.
fn could_be_a_plan(charge: Charge, is_monthly: Bool, own_bill: [Charge], month: Span) -> Bool {
  if charge.is_never_a_plan or wording.names_a_device(charge.label) { return false }
  if charge.amount < 0 and charge.is_partial and charge.name.is_empty() { return true }
  if charge.is_partial and charge.days is some(span) {
    ends_with_a_cycle = span.last == month.last or span.last == month.first - 1
    return ends_with_a_cycle and has_a_plans_price(charge.amount, span)
  }

  has_plan = own_bill.any(
    other => other.kind == :plan and other.phone == charge.phone and not other.is_one_time()
  )
  is_monthly and not has_plan and charge.amount >= cheapest_plan
}
