// A new add-on or discount is often billed for the rest of a month, and for its first whole month
// too. That looks just like a second copy of it, so it takes the other bill to tell them apart.
import ../aliases { Identity, identity_of }
import ../bill { Charge, map_keeps_fees, monthly_kinds, without_fees }
import ../money { prorate }

// A bill's monthly charges, by what they're for.
type Lines = Map<Identity, List<Charge>>

pub fn later_with_lead_ins(earlier: [Charge], later: [Charge]) -> List<Charge> {
  (before, after) = (lines_of(monthly_kinds(earlier)), lines_of(monthly_kinds(later)))
  later.map(charge => Charge { ..charge, is_lead_in: leads_in_now(charge, before, after) })
}

pub fn earlier_with_lead_ins(earlier: [Charge], later: [Charge]) -> List<Charge> {
  (before, after) = (lines_of(monthly_kinds(earlier)), lines_of(monthly_kinds(later)))
  earlier.map(charge => Charge { ..charge, is_lead_in: led_in_last_month(charge, before, after) })
}

fn leads_in_now(charge: Charge, before: Lines, after: Lines) -> Bool {
  could_lead_in(charge, after) and like(charge, before).all(it => it.is_reversal())
}

// Nothing says what was new last month, but a second copy would now be billed in full.
fn led_in_last_month(charge: Charge, before: Lines, after: Lines) -> Bool {
  could_lead_in(charge, before)
    and like(charge, after).count(is_whole_month) <= like(charge, before).count(is_whole_month)
}

fn lines_of(charges: [Charge]) -> Lines {
  var lines: Lines = Map()
  for charge in charges { lines.get_or_insert(identity_of(charge), []).push(charge) }
  lines
}

fn like(charge: Charge, lines: Lines) -> [Charge] { lines.get(identity_of(charge)) else [] }

fn could_lead_in(charge: Charge, own_bill: Lines) -> Bool {
  if charge.kind is not :add_on | :discount { return false }

  lines = like(charge, own_bill)
  lines.any(it => is_whole_month(it) and is_part_of(charge, it) and not is_cut_short(it, lines))
}

pub fn is_whole_month(charge: Charge) -> Bool {
  not (charge.is_partial or charge.is_reversal() or charge.is_one_time())
    and charge.days is some(span)
    and span.is_month_long()
}

// If the bill doesn't give its cycle, only the price shows that 28 days or more are part of a
// month.
fn is_part_of(charge: Charge, whole: Charge) -> Bool {
  if charge.is_partial { return true }
  span = charge.days else return false
  charge.amount != whole.amount
    and [29, 30, 31].any(
      length => span.length() < length
        and prorate(whole.amount, span.length(), length) == charge.amount
    )
}

// If its last days were given back, the partial month is at a new price. A credit that only waives
// the partial month doesn't count.
fn is_cut_short(whole: Charge, lines: [Charge]) -> Bool {
  lines.any(
    credit => credit.is_reversal()
      and whole.days is some(span)
      and credit.covers(span.last)
      and not lines.any(
        it => it.is_partial and it.days == credit.days and it.amount == -credit.amount
      )
  )
}

pub proof fn lead_ins_ignore_fees(
  earlier_a: [Charge],
  a: [Charge],
  earlier_b: [Charge],
  b: [Charge],
) {
  require without_fees(earlier_a) == without_fees(earlier_b) and without_fees(a) == without_fees(b)
  claim without_fees(later_with_lead_ins(earlier_a, a))
    == without_fees(later_with_lead_ins(earlier_b, b))

  spec before = lines_of(monthly_kinds(earlier_a))
  spec after = lines_of(monthly_kinds(a))
  map_keeps_fees(a, charge => Charge { ..charge, is_lead_in: leads_in_now(charge, before, after) })
  map_keeps_fees(b, charge => Charge { ..charge, is_lead_in: leads_in_now(charge, before, after) })
}
