// What's at stake for each item on the list, and so what its follow-up claims. That's what the item
// asks back, which may be more or less than it added to the bill.
import ./bill { Charge }
import ./changes { Change, rate }
import ./comparison { Comparison }
import ./double_billing { Overlap, is_plan_charge, overlaps }
import ./followed_days { History, Stretch }
import ./money { Cents, dollars }
import ./pairing { billed, net }
import ./story { phone_of }

// Doubled days have an item of their own, so they're taken off whichever amount includes them.
pub fn at_stake_for_change(change: Change, comparison: Comparison) -> Cents {
  claim asks_for_its_due(result, change, comparison)

  if rise_or_fee(change) is some(amount) {
    return max(0, amount - doubled_by_this_bill(change, comparison))
  }

  if is_refund_of_a_repeated_fee(change, comparison) { return 0 }
  max(0, change.amount() - doubled_by_either_bill(change, comparison))
}

// A rise or a lost discount asks for what this bill charges beyond a month at the old price, and a
// fee for this month's amount. Neither depends on what last month's lines came to. Anything else
// asks for no more than it added.
pub spec fn asks_for_its_due(amount: Int, change: Change, comparison: Comparison) -> Bool {
  this_months = change.pair.after.sum(it => it.charge.amount)
  old_price = change.pair.before.sum(it => it.rate)
  is_rise = (change.event == :repriced and change.pair.after.sum(it => it.rate) > old_price)
    or (change.event == :stopped and change.subject().kind == :discount)
  is_fee =
    change.event == :repeated_fee or (change.event is :one_time | :unclear and this_months >= 0)
  if not is_rise and not is_fee { return 0 <= amount <= max(0, net(change.pair)) }

  // Only a plan's doubled days, which have an item of their own, can make it less.
  due = max(0, if is_rise { this_months - old_price } else { this_months })
  has_doubled_days = change.subject().kind == :plan
    and overlaps(comparison.charges()).any(it => it.phone == phone_of(change))
  if has_doubled_days { 0 <= amount <= due } else { amount == due }
}

// What this bill charges for a rise, a lost discount or a fee, or none for any other change. Unlike
// the change's amount, it leaves out last month's partial months and fees.
fn rise_or_fee(change: Change) -> Cents? {
  charged = billed(change.pair.after)
  match change.event {
    :repriced if change.lasting() > 0 => charged - rate(change.pair.before)
    :stopped if change.subject().kind == :discount => charged - rate(change.pair.before)
    :one_time | :unclear if charged >= 0 => charged
    :repeated_fee => charged
    else => none
  }
}

// If a fee was refunded last month and is charged again, the fee's own item asks for it back.
fn is_refund_of_a_repeated_fee(change: Change, comparison: Comparison) -> Bool {
  if change.event is not :one_time | :unclear | :one_time_gone { return false }

  was = change.subject()
  fees = comparison.changes.filter(it => it.event == :repeated_fee).map(it => it.subject())
  fees.any(fee => fee.phone == was.phone and fee.name == was.name)
}

fn doubled_by_either_bill(change: Change, comparison: Comparison) -> Cents {
  claim result >= 0

  overlaps_of(change, comparison).sum(it => it.overcharge(comparison.charges()))
}

fn doubled_by_this_bill(change: Change, comparison: Comparison) -> Cents {
  claim result >= 0

  overlaps_of(change, comparison).sum(
    it => max(0, it.overcharge(comparison.charges()) - it.overcharge(comparison.earlier.charges))
  )
}

fn overlaps_of(change: Change, comparison: Comparison) -> List<Overlap> {
  if change.subject().kind != :plan { return [] }
  overlaps(comparison.charges()).filter(it => it.phone == phone_of(change))
}

// What's at stake on each bill after this one. A charge that's ending won't be on them.
pub fn at_stake_each_month(change: Change) -> Cents {
  is_ending = change.now().any(outlook => outlook.fate == :last_time)
  if is_ending { 0 } else { max(0, change.lasting()) }
}

// What's owed for these days, apart from anything that a follow-up has claimed.
pub fn at_stake_for_days(stretch: Stretch, charges: [Charge], history: History) -> Cents {
  claim if stretch.status == :unasked { result == stretch.overlap.overcharge(charges) }
  claim if stretch.status == :settled { result == 0 }

  match stretch.status {
    :unasked => stretch.overlap.overcharge(charges)
    :billed_again =>
      min(stretch.overlap.overcharge(charges), added_by(history.since, stretch.overlap, charges))
    :settled => 0
  }
}

// How much the newer charges add to an overlap, before any credits.
fn added_by(newer: [Charge], overlap: Overlap, charges: [Charge]) -> Cents {
  all = overlap.evidence(charges).filter(is_plan_charge)
  var older = copy all
  for charge in newer {
    if older.find(charge) is some(at) { _ = older.remove(at) }
  }

  max(0, overlap.overcharge(all) - overlap.overcharge(older))
}

pub fn at_stake_for_remainder(comparison: Comparison) -> Cents { max(0, comparison.remainder) }

pub fn stake_text(amount: Cents, monthly: Cents) -> Text {
  if monthly == 0 {
    dollars(amount)
  } else {
    "{dollars(amount)} now, then {dollars(monthly)} a month"
  }
}
