// The credits on this month's bill that could pay a follow-up, and what each one pays.
import ./bill { Charge }
import ./credits { is_plan_credit }
import ./double_billing { Overlap }
import ./money { Cents, share }

pub data Refund { charge: Charge } where charge.amount < 0

pub fn Refund.amount(self) -> Cents { -@charge.amount }

// It pays for the days that it gives back, with no press, and for nothing else.
pub fn Refund.is_for_a_plans_days(self) -> Bool { is_plan_credit(@charge) and @charge.days is not none }

// The part of a plan's dated credit that's for some of a phone's doubled days.
fn Refund.part_for(self, doubled: Overlap?) -> Cents {
  (some(overlap), some(days)) = (doubled, @charge.days) else return 0
  if not @is_for_a_plans_days() or @charge.phone != overlap.phone { return 0 }
  share(@amount(), days.shared_with(overlap.days)?.length() else 0, days.length())
}

pub fn refunds_among(charges: [Charge]) -> List<Refund> {
  charges.filter(is_plan_credit).map(charge => Refund { charge })
}

// What a follow-up lacked before this month's bill, and its days if it's for doubled ones.
pub data Debt { unpaid: Cents, doubled: Overlap? } where unpaid >= 0

// The debt and the refund are given by their places.
pub data Payment { debt: Int, refund: Int, amount: Cents } where amount > 0

pub fn paid_to(debt: Int, payments: [Payment]) -> Cents {
  payments.sum(it => if it.debt == debt { it.amount } else { 0 })
}

pub fn paid_from(refund: Int, payments: [Payment]) -> Cents {
  payments.sum(it => if it.refund == refund { it.amount } else { 0 })
}

// The oldest debt is paid first.
pub fn payments_of(debts: [Debt], refunds: [Refund]) -> List<Payment> {
  var payments = List<Payment>()
  for refund in 0..refunds.size {
    for debt in 0..debts.size {
      part = refunds[refund].part_for(debts[debt].doubled)
      if part > 0 { pay(edit payments, Payment { debt, refund, amount: part }, debts, refunds) }
    }
  }

  payments
}

// Pays as much of an amount as the debt still lacks, and the refund still has.
fn pay(edit payments: List<Payment>, most: Payment, debts: [Debt], refunds: [Refund]) {
  lacking = debts[most.debt].unpaid - paid_to(most.debt, payments)
  left = refunds[most.refund].amount() - paid_from(most.refund, payments)
  amount = min(most.amount, min(lacking, left))
  if amount > 0 { payments.push(Payment { ..most, amount }) }
}
