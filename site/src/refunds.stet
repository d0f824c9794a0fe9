// The credits on this month's bill that could pay a follow-up, and what each one pays.
import ./bill { Charge }
import ./credits { is_plan_credit }
import ./double_billing { Overlap }
import ./forecast { Outlook, outlooks }
import ./money { Cents, prorate }
import ./reading/both { ReadBill }
import ./reading/wording

// Its key outlasts edits to the rest of the bill, but no edit or correction of its own line.
pub data Refund { key: Text, charge: Charge } where charge.amount < 0

pub fn Refund.amount(self) -> Cents { -@charge.amount }

// It pays for the days that it gives back, with no press, and for nothing else.
pub fn Refund.is_for_a_plans_days(self) -> Bool {
  is_plan_credit(@charge) and @charge.days is not none
}

// The part of a plan's dated credit that's for some of a phone's doubled days.
fn Refund.part_for(self, doubled: Overlap?) -> Cents {
  (some(overlap), some(days)) = (doubled, @charge.days) else return 0
  if not @is_for_a_plans_days() or @charge.phone != overlap.phone { return 0 }
  prorate(@amount(), days.shared_with(overlap.days)?.length() else 0, days.length())
}

pub fn refunds_on(read: ReadBill) -> List<Refund> {
  var found = List<Refund>(), times_seen = Map<Text, Int>()
  for outlook in outlooks(read.bill) {
    var charge = copy outlook.charge
    if charge.amount >= 0 or charge.kind == :balance { continue }
    if is_a_plans_second_refund(charge, read) {
      charge.kind = :plan
    } else if is_monthly(outlook) {
      continue
    }

    stem = "{charge.phone}|{charge.label}|{charge.amount}|{charge.kind.name}|{charge.days?.text() else ""}"
    times_seen.get_or_insert(stem, 0) += 1
    found.push(Refund { key: "{stem}|{times_seen[stem]}", charge })
  }

  found
}

// When a plan is refunded for a past month on two bills running, that's guessed to be a discount.
fn is_a_plans_second_refund(credit: Charge, read: ReadBill) -> Bool {
  credit.kind == :discount
    and not credit.is_never_a_plan
    and credit.days is some(span)
    and span.last < read.bill.month.first
    and wording.kind_of_charge(credit) == :plan
    and read.lines.any(line => line.is_for(credit) and line.guess == :discount)
}

// Only a discount is a credit that comes every month, and one that makes up for missed months
// doesn't.
fn is_monthly(credit: Outlook) -> Bool {
  credit.charge.kind == :discount and credit.fate is not :one_time | :caught_up | :prepaid
}

// What a follow-up lacked before this month's bill, and its days if it's for doubled ones.
pub data Debt { unpaid: Cents, doubled: Overlap? } where unpaid >= 0

// The debt and the refund are given by their places.
pub data Payment { debt: Int, refund: Int, amount: Cents } where amount > 0

// The family has said that the refund with this key pays so much of a debt.
pub data Press { debt: Int, refund: Text, amount: Cents } where amount > 0

pub fn paid_to(debt: Int, payments: [Payment]) -> Cents {
  payments.sum(it => if it.debt == debt { it.amount } else { 0 })
}

pub fn paid_from(refund: Int, payments: [Payment]) -> Cents {
  payments.sum(it => if it.refund == refund { it.amount } else { 0 })
}

// The plans' dated credits pay first, beginning with the oldest debt, and then the presses in turn.
pub fn payments_of(debts: [Debt], refunds: [Refund], presses: [Press]) -> List<Payment> {
  claim is_within(result, debts, refunds)
  claim every payment in result { is_allowed(payment, debts, refunds, presses) }

  var payments = List<Payment>()
  for refund in 0..refunds.size {
    for debt in 0..debts.size {
      invariant is_within(payments, debts, refunds)
      invariant every it in payments { is_allowed(it, debts, refunds, presses) }

      part = refunds[refund].part_for(debts[debt].doubled)
      if part > 0 {
        pay(edit payments, Payment { debt, refund, amount: part }, debts, refunds)
      }
    }
  }

  for press in presses {
    refund = refunds.find_where(it => it.key == press.refund) else continue
    if 0 <= press.debt < debts.size and not refunds[refund].is_for_a_plans_days() {
      pay(edit payments, Payment { debt: press.debt, refund, amount: press.amount }, debts, refunds)
    }
  }

  payments
}

// No cent of a credit pays twice, and no debt is paid more than it lacks.
spec fn is_within(payments: [Payment], debts: [Debt], refunds: [Refund]) -> Bool {
  (every at in 0..refunds.size { given_by(at, payments) <= -refunds[at].charge.amount })
    and (every at in 0..debts.size { given_to(at, payments) <= debts[at].unpaid })
}

pub spec fn given_by(refund: Int, payments: [Payment]) -> Int {
  payments.sum(it => if it.refund == refund { it.amount } else { 0 })
}

pub spec fn given_to(debt: Int, payments: [Payment]) -> Int {
  payments.sum(it => if it.debt == debt { it.amount } else { 0 })
}

// A plan's dated credit pays only for its own phone's days, and any other only as it was pressed.
pub spec fn is_allowed(
  payment: Payment,
  debts: [Debt],
  refunds: [Refund],
  presses: [Press],
) -> Bool {
  if not (0 <= payment.debt < debts.size and 0 <= payment.refund < refunds.size) { return false }

  refund = refunds[payment.refund]
  if refund.charge.kind == :plan and refund.charge.days is not none {
    return is_its_part_at_most(payment.amount, refund.charge, debts[payment.debt].doubled)
  }

  presses.any(
    it => it.debt == payment.debt and it.refund == refund.key and payment.amount <= it.amount
  )
}

// It may be rounded up by half a cent.
spec fn is_its_part_at_most(amount: Int, credit: Charge, doubled: Overlap?) -> Bool {
  (some(overlap), some(days)) = (doubled, credit.days) else return false
  shared = min(days.last, overlap.days.last) - max(days.first, overlap.days.first) + 1
  length = days.last - days.first + 1
  credit.phone == overlap.phone and (amount * length + credit.amount * shared) * 2 <= length
}

// Pays as much of an amount as the debt still lacks, and the refund still has.
fn pay(edit payments: List<Payment>, most: Payment, debts: [Debt], refunds: [Refund]) {
  lacking = debts[most.debt].unpaid - paid_to(most.debt, payments)
  left = refunds[most.refund].amount() - paid_from(most.refund, payments)
  amount = min(most.amount, min(lacking, left))
  if amount > 0 { payments.push(Payment { ..most, amount }) }
}
