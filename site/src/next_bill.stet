// Explains the way from this bill to the next one, and looks a little further.
import ./bill { Bill, Charge }
import ./comparison { Comparison }
import ./days { Day, date_of, month_names, months_after }
import ./forecast { Outlook, likely_total, outlooks }
import ./marks { Mark, Marks }
import ./money { Cents }
import ./stakes { at_stake_each_month }

pub table Reason | title: Str {
  one_time       | "One-time items drop off"
  partial_months | "Partial months are evened out"
  ending         | "These come to an end"
  unclear        | "Left out, since nothing says that they repeat"
}

pub data Adjustment { charge: Charge, reason: Reason, amount: Cents }

// How each charge's part in the next bill differs from its part in this one.
pub fn adjustments(bill: Bill) -> List<Adjustment> {
  // They lead from this bill's charges to the forecast, to the cent.
  claim bill.charges.sum(it => it.amount) + result.sum(it => it.amount) == likely_total(bill)

  all = outlooks(bill)
  found = all.map(adjustment_for).filter(adjustment => adjustment.amount != 0)

  // The search is long without these steps.
  prove bill.charges.sum(it => it.amount) == all.sum(it => it.charge.amount)
  prove found.sum(it => it.amount) == all.sum(it => it.next() - it.charge.amount)
  found
}

fn adjustment_for(outlook: Outlook) -> Adjustment {
  charge = outlook.charge
  reason: Reason = match outlook.fate {
    :one_time if charge.kind == :unclear => :unclear
    :one_time | :caught_up | :prepaid => :one_time
    :last_time => :ending
    :replaced if not charge.is_partial => :ending
    :repeats | :becomes_full_month | :settled | :replaced => :partial_months
  }

  Adjustment { charge, reason, amount: outlook.next() - charge.amount }
}

// The charges that the next bill should have.
pub fn expected_charges(bill: Bill) -> List<Outlook> {
  claim every outlook in result { not outlook.charge.is_one_time() }
  claim result.sum(it => it.next()) == likely_total(bill)

  outlooks(bill).filter(outlook => outlook.next() != 0)
}

// What the next bill would be if each questioned rise in a monthly price were put back.
pub fn total_if_put_back(comparison: Comparison, marks: Marks) -> Cents {
  questioned = comparison.changes.filter(change => marks.get(change.id()) == Mark.questionable)
  likely_total(comparison.later) - questioned.sum(at_stake_each_month)
}

// A payment or a discount that's on the next bill, and has an end in sight.
pub data Milestone { charge: Charge, rate: Cents, last_day: Day }

pub fn milestones(bill: Bill) -> List<Milestone> {
  found = expected_charges(bill).filter_map(outlook => {
    by_count = outlook.charge.installment.map(
      count => months_after(bill.month.last, count.out_of - count.number)
    )
    last_day = try (by_count else outlook.charge.ends_on)
    Milestone { charge: outlook.charge, rate: outlook.rate, last_day }
  })

  found.sorted_by(milestone => milestone.last_day)
}

pub fn Milestone.month(self) -> Text {
  date = date_of(@last_day)
  "{month_names[date.month - 1]} {date.year}"
}
