// The words by which a charge is known, apart from those that come and go.
part of wording

// These come and go as a charge is added, credited and billed in full.
const passing_words = """
  partial prorated pro rated prorate proration unused month months monthly charge charges credit
  credits refund reversal adjustment day days for of the from to added removed canceled cancelled new
  old previous plan change changed one time effective starting
  """

// The words by which a charge is known from one bill to the next.
pub fn name_of(label: Str) -> Text {
  words = Words.of(label.replace("/", " of ")).text.words().list()
  lasting = List.filled_by(words.size, at => at).filter(at => not tells_the_time(words, at))
  Words { text: lasting.map(at => words[at]).join(" ") }.without(passing_words)
}

// Whether a word is part of "Dec 2026", "18 days" or "18 of 30 days".
fn tells_the_time(words: [Str], at: Int) -> Bool {
  if words[at].to_int() is none { return is_a_month(words[at]) }
  if words[at].size == 4 { return at > 0 and is_a_month(words[at - 1]) }
  words[at + 1..] is ["day" | "days", ..] | ["of", _, "days", ..]
}

fn is_a_month(word: Str) -> Bool { month_called(word) is not none }

// The words that one name has besides another's, or none unless it has all of those.
pub fn beyond(name: Str, other: Str) -> Text? {
  (ours, theirs) = (name.words().list(), other.words().list())
  if theirs.is_empty() or not theirs.all(word => ours.has(word)) { return none }
  ours.filter(word => not theirs.has(word)).join(" ")
}

// Unlike a name, this tells "Unlimited adjustment" from "Unlimited", and "Plan change" from "Plan".
pub fn full_name_of(label: Str) -> Text {
  (words, name) = (Words.of(label), name_of(label))
  if name.is_empty() or words.has("adjustment, change") {
    words.without("{partial_words} month credit refund")
  } else {
    name
  }
}
