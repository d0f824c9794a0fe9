// What was raised about an earlier bill, and how much of it is still owed.
import ./bill { Bill }
import ./double_billing { Overlap }
import ./followed_days { Followed }
import ./money { Cents }
import ./refunds {
  Debt, Payment, Press, Refund, given_by, given_to, is_allowed, paid_from, paid_to, payments_of,
}

// The days that a follow-up is for.
pub data Doubled {
  overlap: Overlap,
  // Neither bill gave its dates.
  is_guessed: Bool = false,
  // They take in the whole month of the bill that's now last month's.
  has_last_month: Bool = false,
}

// A guessed month shifts with each move and each day, and then it can only be known by its bill.
fn Doubled.as_dated_by(self, last_bill: Bill) -> Overlap? {
  if not @is_guessed and not last_bill.is_month_assumed { return @overlap }
  if @has_last_month { Overlap { ..@overlap, days: last_bill.month } } else { none }
}

pub data FollowUp {
  title: Text,
  phone: Text,
  words: Text,
  // The bill that it's from, as in "bill of $104.00 for Dec 8 – Jan 7, 2027".
  source: Text,
  doubled: Doubled? = none,
  claimed: Cents,
  is_promised: Bool = false,
  // What the bills before this month's paid, which is final, and how much of it was for a plan's
  // days.
  paid: Cents = 0,
  paid_for_days: Cents = 0,
  // What was owed when the family let it go.
  given_up: Cents = 0,
} where claimed > 0 and 0 <= paid_for_days <= paid <= claimed and given_up >= 0

// Follow-ups are oldest first, and only a move changes their places. A note is kept under this.
pub fn follow_up_id(place: Int) -> Text { "follow-up|{place}" }

// Where a follow-up stands, once this month's credits are counted.
pub type Standing {
  pub readonly place: Int,
  pub readonly follow_up: FollowUp,
  pub readonly doubled: Overlap?,
  pub readonly paid: Cents,
  pub readonly paid_for_days: Cents,
  pub readonly let_go: Cents,
  pub readonly owed: Cents,
}
  // What was claimed is paid, let go or still owed, to the cent.
  claim @follow_up.claimed == @paid + @let_go + @owed
  claim 0 <= @paid_for_days <= @paid and @let_go >= 0 and @owed >= 0
  // Nothing is let go but what the family gave up, or the last tenth after a plan's credits.
  claim if @paid_for_days * 10 >= @follow_up.claimed * 9 {
    @owed == 0
  } else {
    @let_go == min(@follow_up.given_up, @follow_up.claimed - @paid)
  }

pub fn Standing.id(self) -> Text { follow_up_id(@place) }

// The claim for doubled days is an estimate, so a plan's credits may fall a tenth short of it.
pub fn is_close_enough(paid_for_days: Cents, claimed: Cents) -> Bool {
  i128(paid_for_days) * 10 >= i128(claimed) * 9
}

// The follow-up as it goes on to the next bill, with what's been paid made final.
pub fn Standing.carried_on(self) -> FollowUp {
  doubled = @follow_up.doubled.map(it => Doubled { ..it, has_last_month: false })
  FollowUp { ..@follow_up, doubled, paid: @paid, paid_for_days: @paid_for_days, given_up: @let_go }
}

// Where all the follow-ups stand, and what this month's credits paid toward them.
pub type Settlement {
  pub readonly standings: List<Standing>,
  pub readonly refunds: List<Refund>,
  pub readonly payments: List<Payment>,
}
  // Each cent that's paid this month comes from a credit, and no cent of a credit pays twice.
  claim every at in 0..@standings.size {
    @standings[at].paid == @standings[at].follow_up.paid + given_to(at, @payments)
  }
  claim every payment in @payments { 0 <= payment.refund < @refunds.size }
  claim every at in 0..@standings.size {
    @standings[at].paid_for_days
      == @standings[at].follow_up.paid_for_days
        + given_to(at, @payments.filter(it => @refunds[it.refund].is_for_a_plans_days()))
  }
  claim every at in 0..@refunds.size { given_by(at, @payments) <= -@refunds[at].charge.amount }

pub fn settle(
  follow_ups: [FollowUp],
  refunds: [Refund],
  presses: [Press],
  last_bill: Bill,
) -> Settlement {
  claim result.standings.size == follow_ups.size and result.refunds == refunds
  claim every at in 0..follow_ups.size { result.standings[at].follow_up == follow_ups[at] }
  claim every payment in result.payments {
    is_allowed(payment, debts_of(follow_ups, last_bill), refunds, presses)
  }

  debts = debts_of(follow_ups, last_bill)
  payments = payments_of(debts, refunds, presses)
  for_days = payments.filter(it => refunds[it.refund].is_for_a_plans_days())
  standings = List.filled_by(
    follow_ups.size,
    at => standing_of(
      follow_ups[at],
      at,
      debts[at].doubled,
      paid_to(at, payments),
      paid_to(at, for_days),
    ),
  )
  Settlement { standings, refunds, payments }
}

fn debts_of(follow_ups: [FollowUp], last_bill: Bill) -> List<Debt> {
  follow_ups.map(it => Debt {
    unpaid: it.claimed - it.paid,
    doubled: it.doubled?.as_dated_by(last_bill),
  })
}

fn standing_of(
  follow_up: FollowUp,
  place: Int,
  doubled: Overlap?,
  paid_now: Cents,
  for_days: Cents,
) -> Standing {
  proved require 0 <= for_days <= paid_now <= follow_up.claimed - follow_up.paid

  (paid, paid_for_days) = (follow_up.paid + paid_now, follow_up.paid_for_days + for_days)
  rest = follow_up.claimed - paid
  is_settled = is_close_enough(paid_for_days, follow_up.claimed)
  let_go = if is_settled { rest } else { min(follow_up.given_up, rest) }
  Standing { place, follow_up, doubled, paid, paid_for_days, let_go, owed: rest - let_go }
}

// What's left of a refund that the family may put toward any follow-up that's owed.
pub data Offer { refund: Refund, left: Cents }

pub fn Settlement.offers(self) -> List<Offer> {
  all = List.filled_by(@refunds.size, at => Offer {
    refund: @refunds[at],
    left: @refunds[at].amount() - paid_from(at, @payments),
  })

  all.filter(offer => offer.left > 0 and not offer.refund.is_for_a_plans_days())
}

// The presses to save once a refund is pressed for a follow-up. It takes up to what's owed.
pub fn Settlement.with_press(self, place: Int, key: Str) -> List<Press> {
  var presses = @presses()
  (some(standing), some(offer)) =
    (@standings.get(place), @offers().first_where(it => it.refund.key == key)) else return presses
  amount = min(standing.owed, offer.left)
  if presses.find_where(it => it.debt == place and it.refund == key) is some(at) {
    presses[at].amount += amount
  } else if amount > 0 {
    presses.push(Press { debt: place, refund: key, amount })
  }

  presses
}

pub fn Settlement.without_press(self, place: Int, key: Str) -> List<Press> {
  @presses().filter(it => it.debt != place or it.refund != key)
}

// These have just what each press pays now, so one that has lapsed can't come back over a newer
// one.
fn Settlement.presses(self) -> List<Press> {
  @payments
    .filter(it => not @refunds[it.refund].is_for_a_plans_days())
    .map(it => Press { debt: it.debt, refund: @refunds[it.refund].key, amount: it.amount })
}

pub fn still_owed(standings: [Standing]) -> List<Standing> { standings.filter(it => it.owed > 0) }

pub fn total_owed(standings: [Standing]) -> Cents { standings.sum(it => it.owed) }

pub fn days_followed(standings: [Standing]) -> List<Followed> {
  claim every followed in result {
    standings.any(it => it.doubled == followed.overlap and followed.is_owed == (it.owed > 0))
  }

  claim every standing in standings {
    if standing.doubled is some(overlap) { result.any(it => it.overlap == overlap) }
  }

  standings.filter_map(it => Followed { overlap: try it.doubled, is_owed: it.owed > 0 })
}
