// Words for the days that were billed twice, and for anything that keeps them from being checked.
import ./bill { Charge }
import ./comparison { Comparison }
import ./days { day_text }
import ./double_billing { Overlap, is_plan_charge, is_plan_credit, is_short_credit }
import ./money { unsigned }
import ./people { People }
import ./story { short_label }

pub fn overlap_title(overlap: Overlap, people: People) -> Text {
  "{overlap.days.length().with_noun("day", "days")} billed under two plans on "
    + "{people.phone_of(overlap.phone)}"
}

pub fn overlap_facts(overlap: Overlap, charges: [Charge]) -> Text {
  evidence = overlap.evidence(charges)
  plans = evidence.filter(is_plan_charge)
  billed = if plans.all(plan => plan.name == plans[0].name) {
    "{short_label(plans[0])} was billed more than once"
  } else {
    "{distinct_labels(plans).join(" and ")} were each billed"
  }

  credit = if evidence.any(charge => is_short_credit(charge, evidence)) {
    "and the credit for those days is too small"
  } else {
    "with no matching credit"
  }

  "{billed} for {overlap.days.text()}, {credit}."
}

fn distinct_labels(plans: [Charge]) -> List<Text> {
  Map.of(plans, plan => (plan.name, short_label(plan))).values()
}

pub fn are_swapped(comparison: Comparison) -> Bool {
  comparison.later.month.last <= comparison.earlier.month.first
}

pub fn cautions(comparison: Comparison, people: People, are_dates_assumed: Bool) -> List<Text> {
  var found = List<Text>()
  if are_dates_assumed {
    found.push(
      "Neither bill gives its dates, so the dates here are a guess. To check which days "
        + "were billed, add a line such as “Billing period Nov 8 - Dec 7”."
    )
  }

  if mismatch_of_months(comparison) is some(caution) { found.push(caution) }
  charges = comparison.charges()
  undated = charges.filter(charge => is_plan_charge(charge) and charge.days is none)
  found + undated.map(plan => undated_plan(plan, charges, people))
}

fn undated_plan(plan: Charge, charges: [Charge], people: People) -> Text {
  has_credit = charges.any(other => is_plan_credit(other) and other.phone == plan.phone)
  credit_note = if has_credit { "" } else { "There's no credit for an old plan. " }
  "{short_label(plan)} ({unsigned(plan.amount)}) on {people.phone_of(plan.phone)} has no dates, "
    + "so its days may also have been billed under another plan. "
    + "{credit_note}Add its dates to check."
}

fn mismatch_of_months(comparison: Comparison) -> Text? {
  (earlier, later) = (comparison.earlier.month, comparison.later.month)
  if are_swapped(comparison) { return none }
  if earlier == later {
    return "Both bills are for {later.text()}. Check that one is last month's."
  }

  if later.first - earlier.last < 20 { return none }

  "Nothing here covers {day_text(earlier.last + 1)} – {day_text(later.first - 1)}, "
    + "so a bill may be missing in between."
}
