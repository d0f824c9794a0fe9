// What a bill is, once its text has been read.
import ./days { Day, Span }
import ./money { Amount, Cents }

pub table Kind | title: Str         | is_monthly: Bool {
  plan         | "Plan"             | true
  device       | "Device payment"   | true
  add_on       | "Monthly add-on"   | true
  discount     | "Monthly discount" | true
  tax          | "Tax or surcharge" | true
  one_time     | "One-time"         | false
  balance      | "Earlier balance"  | false
  unclear      | "Not sure"         | false
  not_a_charge | "Not a charge"     | false
}

// Which of a fixed number of payments or credits this is, as in "14 of 36".
pub data Installment { number: Int, out_of: Int } where 1 <= number <= out_of

// The phone of a charge that's for the whole account.
pub const whole_account = ""

pub data Charge {
  // A number such as "(555) 010-4417", with an x for any digit that's blanked out. Where the bill
  // gives none, it's a title such as "Line 2", a person's name, or `whole_account`.
  phone: Text,
  // The phone that it's under, if its own number is no one's, such as a callee's or a loan's.
  paid_by: Text? = none,
  // The bill's own words, without the dates and the amount.
  label: Text,
  // The words that stay the same from month to month, by which charges are paired.
  name: Text,
  kind: Kind,
  // A credit is negative.
  amount: Amount,
  // The days that it pays for, where they're known.
  days: Span? = none,
  is_partial: Bool = false,
  // It's for the days before something's first whole month, which is on the same bill.
  is_lead_in: Bool = false,
  // Some carriers list a plan's partial month among their one-time charges.
  is_listed_as_one_time: Bool = false,
  // The family has said so, whatever its words suggest.
  is_never_a_plan: Bool = false,
  installment: Installment? = none,
  ends_on: Day? = none,
}

// A charge counts as one-time unless there's a reason to think that it comes every month.
pub fn Charge.is_one_time(self) -> Bool {
  claim if @kind is :one_time | :balance | :unclear or @is_listed_as_one_time { result }
  claim if @kind is :plan | :device | :add_on | :discount | :tax {
    result == @is_listed_as_one_time
  }

  @is_listed_as_one_time or not @kind.is_monthly
}

// A reversal gives back some of a monthly charge, or takes back some of a discount.
pub fn Charge.is_reversal(self) -> Bool {
  if @kind == :discount { @amount > 0 } else { @amount < 0 }
}

pub fn Charge.payer(self) -> Str { @paid_by else @phone }

pub fn Charge.covers(self, day: Day) -> Bool { @days is some(span) and span.has(day) }

pub fn sum_of(charges: [Charge]) -> Cents { charges.sum(charge => charge.amount) }

// The plans, payments, add-ons, discounts and taxes, including any piece that's listed as one-time.
pub fn monthly_kinds(charges: [Charge]) -> List<Charge> {
  charges.filter(charge => charge.kind.is_monthly)
}

// The same, for a proof.
pub spec fn without_fees(charges: [Charge]) -> [Charge] {
  charges.filter(charge => charge.kind.is_monthly)
}

pub proof fn filter_skips_fees(charges: [Charge], keep: fn(Charge) -> Bool) {
  require every charge in charges {
    if keep(charge) { charge.kind.is_monthly }
  }

  claim charges.filter(keep) == without_fees(charges).filter(keep)
}

pub proof fn map_keeps_fees(charges: [Charge], change: fn(Charge) -> Charge) {
  require every charge in charges { change(charge).kind == charge.kind }
  claim without_fees(charges.map(change)) == without_fees(charges).map(change)
}

pub data Bill {
  charges: List<Charge>,
  // What the bill asks for, which may not be what its charges add up to.
  total: Cents,
  // The month that its monthly charges pay for.
  month: Span,
  // Neither bill has dates, so the month is a guess that goes by today's.
  is_month_assumed: Bool = false,
}

// The part of the total that no charge accounts for.
pub fn Bill.unitemized(self) -> Cents { @total - sum_of(@charges) }
