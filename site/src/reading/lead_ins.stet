// A new add-on or discount is often billed for the rest of a month, and for its first whole month
// too. That looks just like a second copy of it, so it takes the other bill to tell them apart.
import ../aliases { identity_of }
import ../bill { Charge }
import ../money { share }

pub fn mark_lead_ins(edit earlier: List<Charge>, edit later: List<Charge>) {
  for at in possible_lead_ins(later) {
    later[at].is_lead_in = lines_of(later[at], earlier).all(it => it.is_reversal())
  }

  // Nothing says what was new last month, but a second copy would now be billed in full.
  for at in possible_lead_ins(earlier) {
    copies = lines_of(earlier[at], earlier).count(is_whole_month)
    earlier[at].is_lead_in = lines_of(earlier[at], later).count(is_whole_month) <= copies
  }
}

fn possible_lead_ins(charges: [Charge]) -> List<Int> {
  var found = List<Int>()
  for at, charge in charges {
    if charge.kind is not :add_on | :discount { continue }

    lines = lines_of(charge, charges)
    if lines.any(
      it => is_whole_month(it) and is_part_of(charge, it) and not is_cut_short(it, lines)
    ) {
      found.push(at)
    }
  }

  found
}

fn lines_of(charge: Charge, bill: [Charge]) -> List<Charge> {
  bill.filter(
    it => it.kind.is_monthly and it.name == charge.name and identity_of(it) == identity_of(charge)
  )
}

fn is_whole_month(charge: Charge) -> Bool {
  not (charge.is_partial or charge.is_reversal() or charge.is_one_time())
    and charge.days is some(span)
    and span.is_month_long()
}

// If the bill doesn't give its cycle, only the price shows that 28 days or more are part of a
// month.
fn is_part_of(charge: Charge, whole: Charge) -> Bool {
  if charge.is_partial { return true }
  span = charge.days else return false
  charge.amount != whole.amount
    and [29, 30, 31].any(
      length => span.length() < length
        and share(whole.amount, span.length(), length) == charge.amount
    )
}

// If its last days were given back, the partial month is at a new price. A credit that only waives
// the partial month doesn't count.
fn is_cut_short(whole: Charge, lines: [Charge]) -> Bool {
  lines.any(
    credit => credit.is_reversal()
      and whole.days is some(span)
      and credit.covers(span.last)
      and not lines.any(
        it => it.is_partial and it.days == credit.days and it.amount == -credit.amount
      )
  )
}
