// The list to raise with the carrier.
import ./bill { whole_account }
import ./cautions { overlap_facts, overlap_title }
import ./changes { Change }
import ./comparison { Comparison }
import ./days { Day }
import ./double_billing { Overlap, is_credited, overlaps, uncredited_days_are_pointed_out }
import ./follow_ups { Standing, still_owed }
import ./followed_days { History, Stretch, is_listed, stretches }
import ./marks { Mark, Marks, remainder_id, remainder_title }
import ./money { Cents, dollars }
import ./people { People }
import ./stakes {
  asks_for_its_due, at_stake_each_month, at_stake_for_change, at_stake_for_days,
  at_stake_for_remainder,
}
import ./story { phone_of, tell }
import ./summary { explain_remainder }

pub type Concern = billed_twice(Stretch) | change(Change) | remainder

pub fn concerns(comparison: Comparison, marks: Marks, history: History) -> List<Concern> {
  // No mark can take a day that was billed twice off the list.
  spec doubled = stretches(overlaps(comparison.charges()), history)
  claim every stretch in doubled { result.has(:billed_twice(stretch)) }
  claim every change in comparison.changes {
    result.has(:change(change)) == (marks.get(change.id()) == Mark.questionable)
  }

  claim result.has(:remainder)
    == (comparison.remainder != 0 and marks.get(remainder_id(comparison)) == Mark.questionable)

  // Nothing is made up, or listed twice.
  claim result.size
    == doubled.size
      + comparison.changes.count(change => marks.get(change.id()) == Mark.questionable)
      + if result.has(:remainder) { 1 } else { 0 }
  claim every concern in result {
    match concern {
      :billed_twice(stretch) => doubled.has(stretch)
      :change(change) => comparison.changes.has(change)
      :remainder => true
    }
  }

  var found = stretches(overlaps(comparison.charges()), history).map(it => Concern.billed_twice(it))
  questioned = comparison.changes.filter(change => marks.get(change.id()) == Mark.questionable)
  found.append(questioned.map(change => Concern.change(change)))
  if comparison.remainder != 0 and marks.get(remainder_id(comparison)) == Mark.questionable {
    found.push(:remainder)
  }

  found
}

pub data Question {
  key id: Text,
  title: Text,
  // The carrier knows a phone by its number, so this has that as well as its owner.
  phone: Text,
  words: Text,
  // What's at stake on these bills, and then on each one after them.
  amount: Cents,
  monthly: Cents = 0,
  doubled: Overlap? = none,
}

pub fn Question.is_billed_twice(self) -> Bool { @doubled is not none }

pub fn questions(
  comparison: Comparison,
  marks: Marks,
  people: People,
  history: History = History {},
) -> List<Question> {
  // Each concern is asked about once, in its place, and nothing else is.
  spec all = concerns(comparison, marks, history)
  claim result.size == all.size
  claim every at in 0..all.size { asks_about(result[at], all[at], comparison, people, history) }

  concerns(comparison, marks, history).map(concern => match concern {
    :billed_twice(stretch) => about_days(stretch, comparison, people, history)
    :change(change) => about_change(change, comparison, people)
    :remainder => about_remainder(comparison, people)
  })
}

spec fn asks_about(
  question: Question,
  concern: Concern,
  comparison: Comparison,
  people: People,
  history: History,
) -> Bool {
  match concern {
    :billed_twice(stretch) => asks_for_days(question, stretch.overlap)
      and question.amount == at_stake_for_days(stretch, comparison.charges(), history)
    :change(change) => asks_about_change(question, change, people)
      and asks_for_its_due(question.amount, change, comparison)
    :remainder => not question.is_billed_twice() and question.amount == max(0, comparison.remainder)
  }
}

// The carrier is told the phone's number, the days, and what's asked back for them.
pub spec fn asks_for_days(question: Question, overlap: Overlap) -> Bool {
  question.doubled == overlap
    and question.phone.contains(overlap.phone)
    and question.words.contains(overlap.days.text())
    and question.words.contains(dollars(question.amount))
}

spec fn asks_about_change(question: Question, change: Change, people: People) -> Bool {
  not question.is_billed_twice()
    and question.id == change.id()
    and question.phone.contains(phone_of(change))
    and question.words == tell(change, people).question
}

fn about_days(
  stretch: Stretch,
  comparison: Comparison,
  people: People,
  history: History,
) -> Question {
  claim asks_for_days(result, stretch.overlap)
  claim result.amount == at_stake_for_days(stretch, comparison.charges(), history)

  (overlap, charges) = (stretch.overlap, comparison.charges())
  amount = at_stake_for_days(stretch, charges, history)
  request = match stretch.status {
    :unasked => "Please credit those days. That comes to about"
    :billed_again =>
      "This bill charges for those days once more. Please credit that, which adds about"
    :settled => "We've since settled those days, so what's left to credit is"
  }

  Question {
    id: "twice|{overlap.phone}|{start_of(overlap, comparison)}",
    title: overlap_title(overlap, people),
    phone: people.name_and_number(overlap.phone),
    words: "{overlap_facts(overlap, charges)} {request} {dollars(amount)}.",
    amount,
    doubled: overlap,
  }
}

// A note is kept under this, so it can't be a date that's guessed afresh each day.
fn start_of(overlap: Overlap, comparison: Comparison) -> Text {
  day = overlap.days.first
  if comparison.later.is_month_assumed {
    if day == comparison.earlier.month.first { return "last month" }
    if day == comparison.later.month.first { return "this month" }
  }

  "{day}"
}

fn about_change(change: Change, comparison: Comparison, people: People) -> Question {
  claim asks_about_change(result, change, people)
  claim asks_for_its_due(result.amount, change, comparison)

  story = tell(change, people)
  Question {
    id: change.id(),
    title: story.title,
    phone: people.name_and_number(phone_of(change)),
    words: story.question,
    amount: at_stake_for_change(change, comparison),
    monthly: at_stake_each_month(change),
  }
}

fn about_remainder(comparison: Comparison, people: People) -> Question {
  Question {
    id: remainder_id(comparison),
    title: remainder_title,
    phone: people.name(whole_account),
    words: "{explain_remainder(comparison)} What makes up the difference?",
    amount: at_stake_for_remainder(comparison),
  }
}

// The follow-ups that are owed come first, and then this month's items.
pub fn whole_list(standings: [Standing], items: [Question]) -> List<Question> {
  spec owed = standings.filter(it => it.owed > 0)
  claim result.size == owed.size + items.size and result[owed.size..] == items
  claim every at in 0..owed.size { asks_for_the_rest(result[at], owed[at]) }

  still_owed(standings).map(about_follow_up) + items
}

// The carrier is told the phone, the bill, what was asked about it and what's still owed.
spec fn asks_for_the_rest(question: Question, standing: Standing) -> Bool {
  question.amount == standing.owed
    and question.phone == standing.follow_up.phone
    and question.words.contains(standing.follow_up.source)
    and question.words.contains(standing.follow_up.words)
    and question.words.contains(dollars(standing.owed))
}

pub fn about_follow_up(standing: Standing) -> Question {
  claim asks_for_the_rest(result, standing)

  follow_up = standing.follow_up
  promise = if follow_up.is_promised {
    "We were promised {dollars(follow_up.claimed)}. "
  } else {
    ""
  }

  credited = if standing.paid > 0 {
    "So far, {dollars(standing.paid)} has been credited. "
  } else {
    ""
  }

  Question {
    id: standing.id(),
    title: follow_up.title,
    phone: follow_up.phone,
    words: "Following up on our {follow_up.source}: {follow_up.words}\n"
      + "{promise}{credited}Please credit the {dollars(standing.owed)} that's still owed.",
    amount: standing.owed,
  }
}

// After a move, such a day has an item of its own, or else a follow-up that's owed is for it.
pub proof fn uncredited_days_stay_on_the_list(
  comparison: Comparison,
  marks: Marks,
  people: People,
  history: History,
  first: Int,
  second: Int,
  day: Day,
) {
  require questions(comparison, marks, people, history: history) returns _

  spec charges = comparison.charges()

  require 0 <= first < second < charges.size

  spec a = charges[first]
  spec b = charges[second]

  require a.kind == :plan and b.kind == :plan and a.amount > 0 and b.amount > 0
  require a.phone == b.phone and a.covers(day) and b.covers(day)
  require not is_credited(a, charges, day) and not is_credited(b, charges, day)

  spec all = questions(comparison, marks, people, history: history)
  claim history.followed.any(it => it.is_owed and it.covers(a.phone, day)) or any question in all {
    question.doubled is some(overlap)
      and overlap.phone == a.phone
      and overlap.days.has(day)
      and asks_for_days(question, overlap)
  }

  uncredited_days_are_pointed_out(charges, first, second, day)
  spec found = stretches(overlaps(charges), history)
  prove history.followed.any(it => it.is_owed and it.covers(a.phone, day))
    or is_listed(found, a.phone, day)
  prove every stretch in found {
    any question in all { asks_for_days(question, stretch.overlap) }
  } by {
    every_stretch_is_asked_for(comparison, marks, people, history, stretch)
  }
}

proof fn every_stretch_is_asked_for(
  comparison: Comparison,
  marks: Marks,
  people: People,
  history: History,
  stretch: Stretch,
) {
  require questions(comparison, marks, people, history: history) returns _
  require stretches(overlaps(comparison.charges()), history).has(stretch)
  claim any question in questions(comparison, marks, people, history: history) {
    asks_for_days(question, stretch.overlap)
  }
}
