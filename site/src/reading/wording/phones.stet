// The words that say whose a phone is, or that a number is no one's in the family.
part of wording

const contact_words = """
  account, invoice, call, contact, questions, support, customer, order, ref, agreement, loan,
  confirmation
  """

// A bill prints the carrier's own numbers too.
pub fn is_contact(label: Str) -> Bool { Words.of(label).has(contact_words) }

// Takes "(Account owner)" out of a label, or returns none if it has no such words.
pub fn without_role(label: Str) -> Text? {
  if not label.has('(') { return none }

  lower = label.lower_ascii()
  at = try (lower.bytes.find_bytes("(account owner)")
    else lower.bytes.find_bytes("(account holder)"))
  "{label[..at]} {label[at..].cut(')').1 else ""}"
}

// The number in "Call to 555-010-1234" is the other party's.
pub fn is_call_record(label: Str) -> Bool { Words.of(label).has("call to, call from, text to") }

pub fn names_a_carrier(label: Str) -> Bool {
  Words.of(label).has("wireless, mobile, verizon, at and t, bill, statement, page")
}

pub fn could_be_a_name(label: Str) -> Bool {
  1 <= label.words().list().size <= 3
    and section_of(label) is none
    and total_of(label) is none
    and kind_of_words(label) == :unclear
    and not is_contact(label)
}

// Some bills head each phone with "Line 2" or "Maya's phone", and give no number. This returns that
// title and whatever follows it.
pub fn split_phone_title(label: Str) -> (Text, Text)? {
  [first, second, ..] = label.words().list() else return none
  (kind, which) = (first.lower_ascii(), second.trim_suffix(":").lower_ascii())
  rest = label[first.size + second.size + 1..].trim_chars(ascii_set(" -:"))
  if kind is "line" | "phone" and which.size <= 2 and which.to_int() is not none {
    return ("Line {which}", rest)
  }

  is_owned = kind.ends_with("'s") and which is "phone" | "line" | "iphone" | "tablet" | "watch"
  if is_owned and rest.is_empty() { (Text(label), "") } else { none }
}

// The person's name in a phone's heading, such as "Charges for Maya Chen - iPhone 15".
pub fn owner_in(heading: Str) -> Text {
  var name = List<Text>()
  for word in heading.cut_text(" - ").0.cut_in(ascii_set(",(")).0.words() {
    if names_a_device(word) or name.size == 3 { break }
    if Words.of(word).has("charge, for, wireless, mobile, number, phone, line") { continue }
    name.push(word.trim_suffix(":").trim_suffix("'s"))
  }

  name.join(" ")
}
