// The list to raise with the carrier.
import ./bill { whole_account }
import ./cautions { overlap_facts, overlap_title }
import ./changes { Change }
import ./comparison { Comparison }
import ./double_billing { Overlap, overlaps }
import ./marks { Mark, Marks, remainder_id, remainder_title }
import ./money { Cents, dollars }
import ./next_bill { rise_next_month }
import ./people { People }
import ./story { phone_of, tell }
import ./summary { gaps }

pub type Concern = billed_twice(Overlap) | change(Change) | remainder

pub fn concerns(comparison: Comparison, marks: Marks) -> List<Concern> {
  // No mark can take a day that was billed twice off the list.
  claim every overlap in overlaps(comparison.charges()) { result.has(:billed_twice(overlap)) }
  claim every change in comparison.changes {
    result.has(:change(change)) == (marks.get(change.id()) == Mark.questionable)
  }

  var found = overlaps(comparison.charges()).map(overlap => Concern.billed_twice(overlap))
  questioned = comparison.changes.filter(change => marks.get(change.id()) == Mark.questionable)
  found.append(questioned.map(change => Concern.change(change)))
  if comparison.remainder != 0 and marks.get(remainder_id(comparison)) == Mark.questionable {
    found.push(:remainder)
  }

  found
}

pub data Question {
  key id: Text,
  title: Text,
  // The carrier knows a phone by its number, so this has that as well as its owner.
  phone: Text,
  words: Text,
  // What's at stake on these bills, and then on each one after them.
  amount: Cents,
  monthly: Cents = 0,
  is_billed_twice: Bool = false,
}

pub fn questions(comparison: Comparison, marks: Marks, people: People) -> List<Question> {
  concerns(comparison, marks).map(concern => match concern {
    :billed_twice(overlap) => about_overlap(overlap, comparison, people)
    :change(change) => about_change(change, comparison, people)
    :remainder => about_remainder(comparison, people)
  })
}

fn about_overlap(overlap: Overlap, comparison: Comparison, people: People) -> Question {
  charges = comparison.charges()
  amount = overlap.overcharge(charges)
  Question {
    id: "twice|{overlap.phone}|{overlap.days.first}",
    title: overlap_title(overlap, people),
    phone: people.name_and_number(overlap.phone),
    words: "{overlap_facts(overlap, charges)} Please credit those days. "
      + "That comes to about {dollars(amount)}.",
    amount,
    is_billed_twice: true,
  }
}

fn about_change(change: Change, comparison: Comparison, people: People) -> Question {
  story = tell(change, people)
  Question {
    id: change.id(),
    title: story.title,
    phone: people.name_and_number(phone_of(change)),
    words: story.question,
    amount: max(0, change.amount() - already_asked_for(change, comparison)),
    monthly: rise_next_month(change),
  }
}

// A plan's change includes any days that were billed twice, which have a question of their own.
fn already_asked_for(change: Change, comparison: Comparison) -> Cents {
  if change.subject().kind != :plan { return 0 }

  charges = comparison.charges()
  overlaps(charges).filter(it => it.phone == phone_of(change)).sum(it => it.overcharge(charges))
}

fn about_remainder(comparison: Comparison, people: People) -> Question {
  Question {
    id: remainder_id(comparison),
    title: remainder_title,
    phone: people.name(whole_account),
    words: "{gaps(comparison)} What makes up the difference?",
    amount: max(0, comparison.remainder),
  }
}

pub fn stakes(amount: Cents, monthly: Cents) -> Text {
  if monthly == 0 {
    dollars(amount)
  } else {
    "{dollars(amount)} now, then {dollars(monthly)} a month"
  }
}

// The list as a message, for the carrier's chat or an email.
pub fn as_message(all: [Question], comparison: Comparison, notes: Map<Text, Text>) -> Text {
  var message = "Our bill is {dollars(comparison.later.total)}, and the one before it was "
    + "{dollars(comparison.earlier.total)}. We have "
    + "{all.size.with_noun("question", "questions")}.\n"
  for index, question in all {
    message.add("\n{index + 1}. {question.phone}\n{question.words}\n")
    if notes.get(question.id) is some(note) and not note.is_blank() {
      message.add("Note: {note.trim()}\n")
    }
  }

  message
}
