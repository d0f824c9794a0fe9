// The list as a message, for the carrier's chat or an email.
import ./comparison { Comparison }
import ./days { Day }
import ./double_billing { Overlap, is_credited, overlaps, uncredited_days_are_pointed_out }
import ./marks { Marks }
import ./money { dollars }
import ./people { People }
import ./questions { Question, asks_for_days, questions }

// Follow-ups need no bills to compare.
pub fn as_message(all: [Question], comparison: Comparison?, notes: Map<Text, Text>) -> Text {
  claim result.bytes == opening(comparison, all.size) + numbered(all, notes)
  claim every question in all { passes_on(result, question) }

  totals = comparison.map(
    it => "Our bill is {dollars(it.later.total)}, and the one before it was "
      + "{dollars(it.earlier.total)}. "
  )
  var message = "{totals else ""}We have {all.size.with_noun("question", "questions")}.\n"
  for index, question in all {
    invariant message.bytes == opening(comparison, all.size) + numbered(all[..index], notes)
    invariant every asked in all[..index] { passes_on(message, asked) }

    message.add("\n{index + 1}. {question.phone}\n{question.words}\n")
    if notes.get(question.id) is some(note) and not note.is_blank() {
      message.add("Note: {note.trim()}\n")
    }
  }

  message
}

spec fn passes_on(message: Str, question: Question) -> Bool {
  message.contains("{question.phone}\n{question.words}\n")
}

spec fn opening(comparison: Comparison?, count: Size) -> [u8] {
  how_many = "We have {count.with_noun("question", "questions")}.\n".bytes
  bills = comparison else return how_many
  (now, before) = (dollars(bills.later.total), dollars(bills.earlier.total))
  "Our bill is {now}, and the one before it was {before}. ".bytes + how_many
}

// Each question has its number, its phone and its own note. A note on anything else isn't sent.
spec fn numbered(all: [Question], notes: Map<Text, Text>) -> [u8] {
  last = all.last() else return []
  note = notes.get(last.id) else ""
  numbered(all[..all.size - 1], notes)
    + "\n{all.size}. {last.phone}\n{last.words}\n".bytes
    + if note.is_blank() { [] } else { "Note: ".bytes + note.trim() + "\n".bytes }
}

// The third rule, from the charges to the message. However the family marks its changes, and
// whatever its notes say, a day that two plans billed with no credit is on the list and in what's
// copied.
pub proof fn uncredited_days_reach_the_carrier(
  comparison: Comparison,
  marks: Marks,
  people: People,
  notes: Map<Text, Text>,
  first: Int,
  second: Int,
  day: Day,
) {
  require questions(comparison, marks, people) returns _

  spec charges = comparison.charges()

  require 0 <= first < second < charges.size

  spec a = charges[first]
  spec b = charges[second]

  require a.kind == :plan and b.kind == :plan and a.amount > 0 and b.amount > 0
  require a.phone == b.phone and a.covers(day) and b.covers(day)
  require not is_credited(a, charges, day) and not is_credited(b, charges, day)

  spec all = questions(comparison, marks, people)

  require as_message(all, comparison, notes) returns _

  spec message = as_message(all, comparison, notes)
  claim any overlap in overlaps(charges) {
    overlap.phone == a.phone and overlap.days.has(day) and any question in all {
      asks_for_days(question, overlap) and passes_on(message, question)
    }
  }

  uncredited_days_are_pointed_out(charges, first, second, day)
  prove every overlap in overlaps(charges) {
    any question in all { asks_for_days(question, overlap) }
  } by {
    every_overlap_is_asked_for(comparison, marks, people, overlap)
  }
}

proof fn every_overlap_is_asked_for(
  comparison: Comparison,
  marks: Marks,
  people: People,
  overlap: Overlap,
) {
  require questions(comparison, marks, people) returns _
  require overlaps(comparison.charges()).has(overlap)
  claim any question in questions(comparison, marks, people) { asks_for_days(question, overlap) }
}
