// What's kept of this month's list when the next bill comes.
import ./bill { Bill, Charge }
import ./days { date_of }
import ./follow_ups { Doubled, FollowUp, Standing, follow_up_id, still_owed }
import ./money { Cents, dollars }
import ./promises { Promises }
import ./questions { Question }

// The follow-ups that are still owed go on, and the items that were raised about a bill join them.
pub fn next_follow_ups(
  standings: [Standing],
  items: [Question],
  promises: Promises,
  bill: Bill,
) -> List<FollowUp> {
  spec owed = standings.filter(it => it.owed > 0)
  spec raised = items.filter(it => promises.has(it.id) or it.amount > 0)
  claim result.size == owed.size + raised.size
  claim every at in 0..owed.size { goes_on(owed[at], result[at]) }
  claim every at in 0..raised.size { follows(raised[at], promises, result[owed.size + at]) }

  still_owed(standings).map(it => it.carried_on())
    + followed(items, promises).map(item => follow(item, promises, bill))
}

// A move loses no cent that's owed, and changes nothing that the carrier is told.
spec fn goes_on(was: Standing, now: FollowUp) -> Bool {
  (now.claimed, now.paid, now.given_up) == (was.follow_up.claimed, was.paid, was.let_go)
    and now.paid_for_days == was.paid_for_days
    and (now.phone, now.words, now.source)
      == (was.follow_up.phone, was.follow_up.words, was.follow_up.source)
    and now.doubled?.overlap == was.follow_up.doubled?.overlap
}

spec fn follows(item: Question, promises: Promises, now: FollowUp) -> Bool {
  (if promises.get(item.id) is some(promise) {
    now.claimed == promise
  } else {
    now.claimed == item.amount
  })
    and (now.paid, now.given_up) == (0, 0)
    and (now.phone, now.words) == (item.phone, item.words)
    and now.doubled?.overlap == item.doubled
}

// Each note goes with its follow-up to its new place, and the rest are cleared.
pub fn next_notes(
  standings: [Standing],
  items: [Question],
  promises: Promises,
  notes: Map<Text, Text>,
) -> Map<Text, Text> {
  ids = still_owed(standings).map(it => it.id()) + followed(items, promises).map(it => it.id)
  var kept = Map<Text, Text>()
  for place, id in ids {
    if notes.get(id) is some(note) { kept[follow_up_id(place)] = note }
  }

  kept
}

fn claim_of(item: Question, promises: Promises) -> Cents { promises.get(item.id) else item.amount }

fn followed(items: [Question], promises: Promises) -> List<Question> {
  items.filter(item => claim_of(item, promises) > 0)
}

fn follow(item: Question, promises: Promises, bill: Bill) -> FollowUp {
  FollowUp {
    title: item.title,
    phone: item.phone,
    words: item.words,
    source: name_of(bill),
    doubled: item.doubled.map(overlap => Doubled {
      overlap,
      is_guessed: bill.is_month_assumed,
      has_last_month: overlap.days.contains(bill.month),
    }),
    claimed: claim_of(item, promises),
    is_promised: promises.has(item.id),
  }
}

fn name_of(bill: Bill) -> Text {
  if bill.is_month_assumed { return "earlier bill of {dollars(bill.total)}" }
  "bill of {dollars(bill.total)} for {bill.month.text()}, {date_of(bill.month.last).year}"
}

// A bill may be pasted again after a move, and its credits and plans mustn't then count as new.
// These are kept to know them by. A bill with no dates can't be told from the next one.
pub fn lines_to_remember(bill: Bill) -> List<Text> {
  if bill.is_month_assumed { return [] }
  bill.charges.filter(it => it.amount < 0 or it.kind == :plan).map(it => line_key(it, bill))
}

pub fn is_new(charge: Charge, bill: Bill, remembered: Set<Text>) -> Bool {
  bill.is_month_assumed or not remembered.has(line_key(charge, bill))
}

fn line_key(charge: Charge, bill: Bill) -> Text {
  "{bill.month.first}|{charge.phone}|{charge.label}|{charge.amount}"
}
