// The words that begin a section of a bill.
part of wording

pub type Section = account | plans | monthly | equipment | taxes | one_time | other

const filler_words = "charge charges fee fees and your other credit credits this month s details"

// The section that a label begins, if it has nothing but a heading's words.
pub fn section_of(label: Str) -> Section? {
  words = Words.of(label)
  rest = words.without(filler_words)
  if rest.is_empty() {
    return if words.has("other") { :other } else { none }
  }

  match rest {
    "account" | "account wide" | "whole account" | "account level" | "shared" => :account
    "account summary" | "bill summary" | "summary" | "account monthly" => :account
    "plan" | "plans" => :plans
    "monthly" | "recurring" | "monthly recurring" | "services" | "add ons" | "discounts" => :monthly
    "services perks" | "services add ons" | "add ons services" | "features" => :monthly
    "equipment" | "devices" => :equipment
    "one time" | "onetime" | "one off" | "non recurring" | "usage" | "usage purchases" => :one_time
    "one time activity" | "account one time" | "adjustments" => :one_time
    else => if words.without("{filler_words} {tax_heading_words}").is_empty() {
      :taxes
    } else {
      none
    }
  }
}

const tax_heading_words = "taxes surcharges government governmental gov company"

// A heading may have any of these, besides the word that says what comes under it.
const heading_words = """
  service services plan plans features items adjustments activity purchases usage account period bill
  since last
  """

// The same for a row that may be a heading, which can be worded more freely than a lump sum.
pub fn heading_of(label: Str) -> Section? {
  if section_of(label) is some(section) { return section }

  words = Words.of(label)
  match words.without("{filler_words} {heading_words}") {
    "one time" | "onetime" | "one off" | "non recurring" | "nonrecurring" => :one_time
    "monthly" | "recurring" | "monthly recurring" => :monthly
    "additional" | "extra" | "miscellaneous" | "misc" | "third party" => :other
    "" if words.has("purchases") => :one_time
    "" if words.has("activity") => :other
    else => none
  }
}

pub fn mentions_account(label: Str) -> Bool { Words.of(label).has("account") }
