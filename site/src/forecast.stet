// Works out what becomes of each charge next month, and so what the next bill should be.
import ./bill { Bill, Charge, filter_skips_fees, without_fees }
import ./days { Span }
import ./money { Amount, Cents, prorate }

// A charge for more days than this is a payment in advance, and isn't due again next month.
const longest_monthly_span = 62

pub type Fate =
  | repeats
  // It was billed for some odd number of days, and will be billed for a month.
  | becomes_full_month
  // It's a final installment, or it expires before the next bill's month begins.
  | last_time
  | one_time
  // It's an installment for a month that was missed, and the next one is on this bill too.
  | caught_up
  // It pays for, or gives back, days that are over.
  | settled
  | replaced
  | prepaid

pub data Outlook {
  charge: Charge,
  fate: Fate,
  // What it costs for a whole month, or 0 if it's no longer running at the end of this one.
  rate: Cents,
}

pub fn Outlook.is_running(self) -> Bool { @fate is :repeats | :becomes_full_month | :last_time }

// What it should add to the next bill.
pub fn Outlook.next(self) -> Cents {
  if @fate is :repeats | :becomes_full_month { @rate } else { 0 }
}

pub fn outlooks(bill: Bill) -> List<Outlook> {
  claim result.map(outlook => outlook.charge) == bill.charges
  claim every outlook in result {
    if outlook.charge.is_one_time() { outlook.next() == 0 and outlook.rate == 0 }
  }

  // The rest are what they'd be on a bill with no one-time charges.
  spec alone = monthly_outlooks(bill.charges.filter(it => not it.is_one_time()), bill.month)
  claim result.sum(it => it.next()) == alone.sum(it => it.next())
  claim every outlook in result { outlook.charge.is_one_time() or alone.has(outlook) }

  charges = bill.charges
  monthly = charges.filter(it => not it.is_one_time())
  ahead = monthly_outlooks(monthly, bill.month)
  var found = List<Outlook>(), at = 0
  for done, charge in charges {
    invariant at == charges[..done].count(it => not it.is_one_time()) and at <= ahead.size
    invariant found.map(outlook => outlook.charge) == charges[..done]
    invariant found.sum(it => it.next()) == ahead[..at].sum(it => it.next())
    invariant every it in found {
      if it.charge.is_one_time() { it.next() == 0 and it.rate == 0 } else { ahead.has(it) }
    }

    proof filter_join(charges[..done], charges[done..], it => not it.is_one_time())
    proof filter_join([charge], charges[done + 1..], it => not it.is_one_time())
    prove charges[done..] == [charge] + charges[done + 1..]
    prove if not charge.is_one_time() { at < monthly.size and monthly[at] == charge }
    if charge.is_one_time() {
      found.push(Outlook { charge, fate: :one_time, rate: 0 })
    } else {
      found.push(ahead[at])
      at += 1
    }
  }

  found
}

pub fn likely_total(bill: Bill) -> Cents { outlooks(bill).sum(outlook => outlook.next()) }

// A one-time charge can't reach the forecast by any route. Put one anywhere on a bill, for any
// amount and with any new total, and the forecast is what it was.
pub proof fn one_time_charges_change_nothing(
  plain: Bill,
  padded: Bill,
  above: [Charge],
  extra: Charge,
  below: [Charge],
) {
  require extra.is_one_time() and plain.month == padded.month
  require plain.charges == above + below and padded.charges == above + [extra] + below
  claim likely_total(padded) == likely_total(plain)
}

// Nor can any number of them, taken together.
pub proof fn forecast_ignores_fees(a: Bill, b: Bill) {
  require a.month == b.month and without_fees(a.charges) == without_fees(b.charges)
  claim likely_total(a) == likely_total(b)

  filter_skips_fees(a.charges, charge => not charge.is_one_time())
  filter_skips_fees(b.charges, charge => not charge.is_one_time())
}

// Leaving everything out would keep those rules too. So where every monthly charge is for the whole
// of the bill's month, and none is counted, ending or given back, the forecast is just their sum.
pub proof fn an_ordinary_month_repeats(bill: Bill) {
  require bill.month.is_month_long()
  require every charge in bill.charges { charge.is_one_time() or is_ordinary(charge, bill.month) }
  claim likely_total(bill) == bill.charges.sum(it => if it.is_one_time() { 0 } else { it.amount })
}

spec fn is_ordinary(charge: Charge, month: Span) -> Bool {
  charge.days == month
    and not (charge.is_partial or charge.is_lead_in)
    and charge.installment is none
    and charge.ends_on is none
    and if charge.kind == :discount { charge.amount <= 0 } else { charge.amount >= 0 }
}

// The next bill isn't expected to have a payment or a credit that this one has had already.
pub proof fn no_installment_comes_twice(bill: Bill, expected: Outlook, billed: Charge) {
  require outlooks(bill).has(expected) and bill.charges.has(billed) and not billed.is_one_time()
  require (billed.phone, billed.name, billed.amount)
    == (expected.charge.phone, expected.charge.name, expected.charge.amount)
  require expected.charge.installment is some(count)
    and billed.installment is some(next)
    and next.out_of == count.out_of
    and next.number == count.number + 1
  claim expected.next() == 0
}

fn monthly_outlooks(monthly: [Charge], month: Span) -> List<Outlook> {
  claim result.size == monthly.size
  claim every at in 0..monthly.size { result[at].charge == monthly[at] }
  claim every outlook in result {
    if monthly.any(other => is_next_in_series(other, outlook.charge)) { outlook.next() == 0 }
  }

  claim if month.is_month_long() and monthly.all(charge => is_ordinary(charge, month)) {
    result.sum(it => it.next()) == monthly.sum(it => it.amount)
  }

  canceled = cancellations(monthly)

  // A charge that was refunded in full never took another's place.
  successors = List
    .filled_by(monthly.size, at => at)
    .filter(at => not monthly[at].is_lead_in and canceled.get(at) != -monthly[at].amount)
    .map(at => monthly[at])
  List.filled_by(monthly.size, at => {
    charge = monthly[at]
    is_ended = canceled.has(at) or successors.any(other => replaces(other, charge, month))
    outlook_of(charge, fate_of(charge, monthly, month, is_ended), month)
  })
}

fn outlook_of(charge: Charge, fate: Fate, month: Span) -> Outlook {
  rate = if fate is :repeats | :becomes_full_month | :last_time {
    rate_of(charge, month)
  } else {
    0
  }

  Outlook { charge, fate, rate }
}

fn fate_of(charge: Charge, monthly: [Charge], month: Span, is_ended: Bool) -> Fate {
  if monthly.any(other => is_next_in_series(other, charge)) { return :caught_up }
  if charge.is_reversal() or is_over(charge, month) { return :settled }
  if charge.is_lead_in { return :replaced }
  if charge.days is some(span) and span.length() > longest_monthly_span { return :prepaid }
  if is_ended { return :replaced }
  if is_last_time(charge, month) { return :last_time }
  if is_for_odd_days(charge) { :becomes_full_month } else { :repeats }
}

fn is_next_in_series(next: Charge, charge: Charge) -> Bool {
  (some(later), some(count)) = (next.installment, charge.installment) else return false
  if later.out_of != count.out_of or later.number - 1 != count.number { return false }

  next.phone == charge.phone and next.name == charge.name and next.amount == charge.amount
}

// A partial charge carries on only if it runs to the end of the month.
fn is_over(charge: Charge, month: Span) -> Bool {
  charge.is_partial and not charge.covers(month.last)
}

fn is_last_time(charge: Charge, month: Span) -> Bool {
  if charge.installment is some(count) and count.number == count.out_of { return true }
  charge.ends_on is some(day) and day <= month.last
}

fn is_for_odd_days(charge: Charge) -> Bool {
  charge.days is some(span) and (charge.is_partial or not span.is_month_long())
}

fn rate_of(charge: Charge, month: Span) -> Cents {
  if charge.days is some(span) and is_for_odd_days(charge) {
    return prorate(charge.amount, month.length(), span.length())
  }

  charge.amount
}

// The positions of the charges that were canceled, with the amount that came back for each. A
// reversal cancels just one, which is the one that it comes closest to giving back.
fn cancellations(monthly: [Charge]) -> Map<Int, Cents> {
  claim if not monthly.any(charge => charge.is_reversal()) { result.is_empty() }

  var canceled = Map<Int, Cents>(), refunds = Map<(Text, Text, Span?), Charge>()
  for reversal in monthly {
    if not reversal.is_reversal() or reversal.is_lead_in { continue }
    if closest_to(reversal, monthly, canceled) is some(at) {
      canceled[at] = reversal.amount
    } else if reversal.kind == :plan {
      // A plan's credits that cancel nothing by themselves may be one refund, in pieces.
      key = (reversal.phone, reversal.name, reversal.days)
      so_far = refunds.get(key)?.amount else 0
      if Amount.of(so_far + reversal.amount) is some(amount) {
        refunds[key] = Charge { ..reversal, amount }
      }
    }
  }

  for _, refund in refunds {
    if closest_to(refund, monthly, canceled) is some(at) { canceled[at] = refund.amount }
  }

  canceled
}

fn closest_to(reversal: Charge, monthly: [Charge], canceled: Map<Int, Cents>) -> Int? {
  List
    .filled_by(monthly.size, at => at)
    .filter(at => not canceled.has(at) and cancels(reversal, monthly[at]))
    .min_by(at => misfit(reversal, monthly[at]))
}

// How far a reversal is from what a charge took for those days, and then from its whole amount.
fn misfit(reversal: Charge, charge: Charge) -> (Cents, Cents) {
  whole_gap = (reversal.amount + charge.amount).abs()
  (some(given_back), some(paid_for)) =
    (reversal.days, charge.days) else return (whole_gap, whole_gap)
  (
    (reversal.amount + prorate(charge.amount, given_back.length(), paid_for.length())).abs(),
    whole_gap,
  )
}

// A reversal cancels a charge by giving back its last days. One that begins on the charge's first
// day has to give back all of it, or else it belongs to an older charge of the same name.
fn cancels(reversal: Charge, charge: Charge) -> Bool {
  (some(given_back), some(paid_for)) = (reversal.days, charge.days) else return false
  if charge.is_reversal() or not given_back.has(paid_for.last) { return false }
  if reversal.phone != charge.phone or reversal.name != charge.name { return false }

  paid_for.first < given_back.first or reversal.amount == -charge.amount
}

// A phone's newer plan replaces its older one. Anything else is replaced only by a later month of
// the same thing.
fn replaces(newer: Charge, charge: Charge, month: Span) -> Bool {
  (some(new_days), some(old_days)) = (newer.days, charge.days) else return false
  if newer.phone != charge.phone or newer.is_reversal() or is_over(newer, month) { return false }
  if newer.kind == :plan and charge.kind == :plan { return new_days.first > old_days.first }

  newer.name == charge.name and new_days.first > old_days.last
}
