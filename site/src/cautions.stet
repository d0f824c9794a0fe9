// Words for the days that were billed twice, and for anything that puts the answers in doubt.
import ./bill { Bill, Charge, sum_of, whole_account }
import ./comparison { Comparison }
import ./credits { is_plan_credit }
import ./days { Span, day_text }
import ./double_billing { Overlap, is_plan_charge }
import ./money { dollars, unsigned }
import ./people { People }
import ./reading/both { Reading }
import ./reading/guesses { has_a_plans_price }
import ./reading/items { plan_key }
import ./reading/sides { Side }
import ./reading/wording
import ./story { short_label }

pub fn overlap_title(overlap: Overlap, people: People) -> Text {
  "{overlap.days.length().with_noun("day", "days")} billed under two plans on "
    + "{people.phone_of(overlap.phone)}"
}

pub fn overlap_facts(overlap: Overlap, charges: [Charge]) -> Text {
  plans = overlap.evidence(charges).filter(is_plan_charge)
  billed = if plans.all(plan => plan.name == plans[0].name) {
    "{short_label(plans[0])} was billed more than once"
  } else {
    "{distinct_labels(plans).join(" and ")} were each billed"
  }

  credit = if overlap.has_short_credit(charges) {
    "and the credit for those days is too small"
  } else {
    "with no matching credit"
  }

  "{billed} for {overlap.days.text()}, {credit}."
}

// One line for each plan in an overlap that the family could say isn't one.
pub fn plans_in(overlap: Overlap, charges: [Charge]) -> List<Charge> {
  plans = overlap.evidence(charges).filter(is_plan_charge)
  Map.of(plans, plan => (plan_key(plan.phone, plan.label), plan)).values()
}

fn distinct_labels(plans: [Charge]) -> List<Text> {
  Map.of(plans, plan => (plan.name, short_label(plan))).values()
}

pub fn are_swapped(comparison: Comparison) -> Bool {
  comparison.later.month.last <= comparison.earlier.month.first
}

pub fn cautions(comparison: Comparison, people: People, reading: Reading) -> List<Text> {
  general = [unmatched_total(comparison), mismatch_of_months(comparison)].filter_map(it => it)
  general + doubts_about_days(comparison, people, reading)
}

// Everything that keeps the days that were billed twice from being known.
pub fn doubts_about_days(comparison: Comparison, people: People, reading: Reading) -> List<Text> {
  var found = List<Text>()
  if comparison.later.is_month_assumed {
    found.push(
      "Neither bill gives its dates, so the dates here are a guess. To check which days "
        + "were billed, add a line such as “Billing period Nov 8 - Dec 7”."
    )
  }

  charges = comparison.charges()
  undated = charges.filter(charge => is_plan_charge(charge) and charge.days is none)
  found.append(undated.map(plan => undated_plan(plan, charges, people)))
  found
    + missing_plans(reading, people)
    + stray_plans(comparison)
    + second_plans(comparison, people)
}

// A plan may have an add-on's words, and then its days aren't checked against the phone's others.
fn second_plans(comparison: Comparison, people: People) -> List<Text> {
  plans = plans_on(comparison.earlier) + plans_on(comparison.later)
  var found = List<Text>()
  for (side, bill) in [(Side.earlier, comparison.earlier), (Side.later, comparison.later)] {
    for piece in bill.charges.filter(it => it.is_partial or it.is_lead_in) {
      days = piece.days else continue
      is_suspect = has_a_plans_price(piece.amount, days)
        and looks_like_an_add_on(piece)
        and not piece.is_never_a_plan
        and plans.any(
          plan => plan.phone == piece.phone and plan.days?.shared_with(days) is not none
        )
      if is_suspect { found.push(second_plan(piece, days, side, people)) }
    }
  }

  found
}

// A new add-on that stops before the month's end is read as Not sure. It's an add-on's words that
// can hide a plan, so this goes by those alone.
fn looks_like_an_add_on(charge: Charge) -> Bool {
  charge.kind == :add_on
    or (charge.kind == :unclear and wording.kind_of_words(charge.label) == :add_on)
}

fn second_plan(add_on: Charge, days: Span, side: Side, people: People) -> Text {
  "{short_label(add_on)} ({unsigned(add_on.amount)} for {days.text()}) on "
    + "{people.phone_of(add_on.phone)} may be a second plan, so those days may have been billed "
    + "twice. If it is one, open “Check how {side.title.lower_ascii()} was read” under Bills, and "
    + "set it to Plan."
}

// Days are compared phone by phone, and the bills may not show that two plans are on the same one.
fn stray_plans(comparison: Comparison) -> List<Text> {
  (before, after) = (plans_on(comparison.earlier), plans_on(comparison.later))
  all = before + after
  var found = List<Text>()
  for piece in after {
    days = piece.days else continue
    if not piece.is_partial or before.any(plan => plan.phone == piece.phone) { continue }

    // A phone that was added has a plan that goes on, and so do the others.
    is_added = piece.phone != whole_account
      and after.any(plan => plan.phone == piece.phone and plan.covers(comparison.later.month.last))
    other = all.first_where(
      plan => plan.phone != piece.phone
        and plan.covers(days.first)
        and not (is_added and after.any(it => it.phone == plan.phone))
    ) else continue
    found.push(
      "{short_label(piece)} for {days.text()} is on {number_of(piece)}, so it wasn't checked "
        + "against {short_label(other)} on {number_of(other)}. If they're for the same phone, put "
        + "the same number above each under Bills."
    )
  }

  found
}

// Two numbers may have one owner, so a name wouldn't show how they differ.
fn number_of(charge: Charge) -> Text {
  if charge.phone == whole_account { "the account" } else { charge.phone }
}

fn plans_on(bill: Bill) -> List<Charge> {
  bill.charges.filter(charge => charge.kind == :plan and not charge.is_reversal())
}

// A bill that gives no total has the sum of its charges for one, so it always matches.
pub fn unmatched_total(comparison: Comparison) -> Text? {
  bill = comparison.later
  if bill.unitemized() == 0 { return none }
  "This month's charges come to {dollars(sum_of(bill.charges))}, but its total is "
    + "{dollars(bill.total)}, so the forecast may be off. Under Bills, open “Check how this "
    + "month's bill was read”."
}

// Any charge for part of a month may be a plan change, which can't be checked without both plans.
fn missing_plans(reading: Reading, people: People) -> List<Text> {
  (earlier, later) = (reading.earlier, reading.later)
  partials =
    (earlier.bill.charges + later.bill.charges).filter(it => it.is_partial and it.amount > 0)
  var found = List<Text>()
  for phone in Set.of(partials.map(charge => charge.phone)) {
    if not earlier.has_phone(phone) or not later.has_phone(phone) { continue }
    if not has_plan(earlier.bill, phone) { found.push(missing_plan(phone, :earlier, people)) }
    if not has_plan(later.bill, phone) { found.push(missing_plan(phone, :later, people)) }
  }

  found
}

// The account stands for the phone on a bill that names none, and needs no plan if a phone has one.
fn has_plan(bill: Bill, phone: Str) -> Bool {
  plans_on(bill)
    .any(plan => plan.phone == phone or plan.phone == whole_account or phone == whole_account)
}

fn missing_plan(phone: Str, side: Side, people: People) -> Text {
  bill = side.title.lower_ascii()
  "No plan was found for {people.phone_of(phone)} on {bill}, so its days couldn't be checked for "
    + "double billing. Under Bills, open “Check how {bill} was read”, and set each of the plan's "
    + "lines to Plan, including any for part of a month."
}

fn undated_plan(plan: Charge, charges: [Charge], people: People) -> Text {
  has_credit = charges.any(other => is_plan_credit(other) and other.phone == plan.phone)
  credit_note = if has_credit { "" } else { "There's no credit for an old plan. " }
  "{short_label(plan)} ({unsigned(plan.amount)}) on {people.phone_of(plan.phone)} has no dates, "
    + "so its days may also have been billed under another plan. "
    + "{credit_note}Add its dates to check."
}

fn mismatch_of_months(comparison: Comparison) -> Text? {
  (earlier, later) = (comparison.earlier.month, comparison.later.month)
  if are_swapped(comparison) { return none }
  if earlier == later {
    return "Both bills are for {later.text()}. Check that one is last month's."
  }

  if later.first - earlier.last < 20 { return none }

  "Nothing here covers {day_text(earlier.last + 1)} – {day_text(later.first - 1)}, "
    + "so a bill may be missing in between."
}
