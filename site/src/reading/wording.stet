// What carriers' words mean. Everything here is a guess, which the family can correct.
import unicode
import ../bill { Kind }
import ../days { month_names }

// A label in lower case with no punctuation, and with a space at each end for finding whole words.
type Words { text: Text }

fn Words.of(label: Str) -> Words {
  var spaced = ""
  for letter in unicode.lower(label).replace("&", " and ").chars {
    spaced.push_char(if unicode.is_word_char(letter) { letter } else { ' ' })
  }

  Words { text: " {spaced.words().list().join(" ")} " }
}

// Takes phrases with commas between them, and finds their plurals too.
fn Words.has(self, phrases: Str) -> Bool {
  phrases.split(',')
    .list()
    .any(phrase => @text.contains(" {phrase.trim()} ") or @text.contains(" {phrase.trim()}s "))
}

fn Words.without(self, unwanted: Str) -> Text {
  dropped = Words.of(unwanted)
  @text.words().list().filter(word => not dropped.text.contains(" {word} ")).join(" ")
}

// "Unlimited Plus with hotspot" is a plan, so what a thing comes with doesn't say what it is.
fn Words.main_part(self) -> Words {
  var text = copy @text
  for joiner in [" with ", " w ", " includes ", " including ", " incl "] {
    text = "{text.cut_text(joiner).0.trim_end()} "
  }

  Words { text }
}

const partial_words = "partial, prorated, pro rated, prorate, proration, unused"

// These come and go as a charge is added, credited and billed in full.
const passing_words = """
  partial prorated pro rated prorate proration unused month months monthly charge charges credit
  credits refund reversal adjustment day days for of the from to added removed canceled cancelled new
  old previous plan change changed one time effective starting
  """

// The words by which a charge is known from one bill to the next.
pub fn name_of(label: Str) -> Text {
  words = Words.of(label.replace("/", " of ")).text.words().list()
  lasting = List.filled_by(words.size, at => at).filter(at => not tells_the_time(words, at))
  Words { text: lasting.map(at => words[at]).join(" ") }.without(passing_words)
}

// Whether a word is part of "Dec 2026", "18 days" or "18 of 30 days".
fn tells_the_time(words: [Str], at: Int) -> Bool {
  if words[at].to_int() is none { return is_a_month(words[at]) }
  if words[at].size == 4 { return at > 0 and is_a_month(words[at - 1]) }
  words[at + 1..] is ["day" | "days", ..] | ["of", _, "days", ..]
}

fn is_a_month(word: Str) -> Bool { month_called(word) is not none }

fn month_called(word: Str) -> Int? {
  if word.size < 3 { return none }
  1 + try month_names.find_where(it => it.first_bytes(word.size).equals_no_case_ascii(word))
}

pub fn months_named(label: Str) -> List<Int> {
  Words.of(label).text.words().list().filter_map(month_called)
}

// The words that one name has besides another's, or none unless it has all of those.
pub fn beyond(name: Str, other: Str) -> Text? {
  (ours, theirs) = (name.words().list(), other.words().list())
  if theirs.is_empty() or not theirs.all(word => ours.has(word)) { return none }
  ours.filter(word => not theirs.has(word)).join(" ")
}

// Unlike a name, this tells "Unlimited adjustment" from "Unlimited", and "Plan change" from "Plan".
pub fn full_name_of(label: Str) -> Text {
  (words, name) = (Words.of(label), name_of(label))
  if name.is_empty() or words.has("adjustment, change") {
    words.without("{partial_words} month credit refund")
  } else {
    name
  }
}

pub fn says_partial(label: Str) -> Bool { Words.of(label).has(partial_words) }

pub fn says_one_time(label: Str) -> Bool {
  Words.of(label).has("one time, onetime, one off, non recurring, nonrecurring")
}

const monthly_words = "monthly, recurring, per month, per mo, a month, each month, every month"

// This takes a whole line, since "/mo" is no part of a label.
pub fn says_monthly(line: Str) -> Bool { Words.of(line.replace("/", " per ")).has(monthly_words) }

pub fn says_sales_tax(label: Str) -> Bool {
  Words.of(label).has("sales tax, equipment tax, device tax")
}

pub fn says_only_payment(label: Str) -> Bool {
  Words.of(label).without("payment installment credit month").is_empty()
}

pub fn says_payment_plan(label: Str) -> Bool { Words.of(label).has("payment plan") }

pub fn mentions_payments(label: Str) -> Bool { Words.of(label).has("payment, {device_words}") }

pub fn sounds_like_a_credit(label: Str) -> Bool {
  Words.of(label).main_part().has("discount, credit, refund, payment received, thank you")
}

pub fn names_a_device(label: Str) -> Bool {
  Words.of(label).has("iphone, ipad, galaxy, pixel, moto, watch, tablet, device, case, charger")
}

const balance_words = """
  previous balance, prior balance, opening balance, beginning balance, balance brought forward,
  previous bill, last bill, balance forward, past due, unpaid balance
  """

const occasional_words = """
  activation, upgrade fee, late fee, late payment, late charge, overage, roaming, travelpass, pass,
  international call, international text, long distance, directory assistance, restocking, shipping,
  courtesy, goodwill, deductible, reconnect, reconnection, restoral, returned payment, sim card,
  down payment, setup, set up, purchase, pay per use, usage, convenience, change fee, termination,
  connection charge, connection fee, rebate, payoff, top up, extra data, data boost, support fee
  """

const tax_words = """
  tax, taxes, surcharge, 911, e911, 988, universal service, usf, regulatory, admin, administrative,
  gross receipts, recovery, government, franchise, relay
  """

const discount_words = """
  discount, promo, promotion, promotional, autopay, auto pay, loyalty, saving, trade in, paperless,
  off, offer, on us, bundle, free line, multi line, military, veteran, senior, student, employee
  """

const add_on_words = """
  protection, protect, insurance, warranty, care, applecare, cloud, storage, hotspot, international,
  netflix, disney, hulu, youtube, music, streaming, perk, add on, addon, access, voicemail, caller id,
  call filter, subscription, security, wideband
  """

const device_words = "device payment, installment, lease, eip, financing"

const plan_words = "plan, unlimited, magenta, go5g, essentials, talk and text, prepaid"

// What a charge's own words say that it is. The order matters, since a "protection plan" is no
// plan.
pub fn kind_of(label: Str, amount: Int, has_installment: Bool) -> Kind {
  words = Words.of(label).main_part()
  if is_owed(words) or (amount < 0 and not has_installment and is_payment(words)) {
    return :balance
  }

  is_regular = has_installment or words.has("monthly, per month, add on")
  if words.has(occasional_words) and not is_regular { return :one_time }
  if words.has(tax_words) and not words.has("included") { return :tax }
  if amount < 0 and (has_installment or words.has(discount_words)) { return :discount }
  if words.has(add_on_words) { return :add_on }
  if has_installment or words.has(device_words) { return :device }
  if words.has(plan_words) { return :plan }
  if words.has("discount") { :discount } else { :unclear }
}

// Whether a line is a discount, when its amount's sign can't help to tell. A plan or an add-on may
// have a discount's word too, as "Magenta Military" and "Sports bundle" do.
pub fn names_a_discount(label: Str, has_installment: Bool) -> Bool {
  if kind_of(label, -1, has_installment) != :discount { return false }
  if sounds_like_a_credit(label) { return true }

  words = Words.of(label).main_part()
  if words.has("fee, chargeback, reversal, one off, pay off") { return false }
  if kind_of(label, 1, has_installment and mentions_payments(label)) == :unclear {
    return Words.of(words.without("bundle bundles")).has(discount_words)
  }

  // "Device promo" is a promo, but "Promo plan" is a plan.
  head = Words.of(label.cut('(').0).main_part().text
  ["promo", "promotion", "savings", "trade in", "on us"].any(it => head.ends_with(" {it} "))
}

pub fn names_a_balance(label: Str) -> Bool {
  is_owed(Words.of(label).main_part()) and total_of(label) is none
}

fn is_owed(words: Words) -> Bool {
  (words.has(balance_words) or is_earlier_total(words))
    and not words.has("late fee, late charge, late payment")
}

// Whether a credit that directly follows an earlier balance is its payment. There, "AutoPay" and
// "from savings" only say how it was paid.
pub fn pays_a_balance(label: Str, equals_it: Bool) -> Bool {
  words = Words.of(label)
  rest = Words.of(words.text.replace(" from savings ", " ")).without("autopay auto")
  (equals_it or words.has("payment, paid, pay, autopay"))
    and not Words.of(rest).has("{plan_words}, {discount_words}")
    and total_of(label) is none | some(:partial)
}

fn is_payment(words: Words) -> Bool {
  words.has("payment, paid") and not words.has("credit, discount, promo, device, refund, fee")
    or words.has("card payment")
}

// The sum that earlier bills and their payments come to, which some bills give as well as its
// parts.
pub fn says_net_balance(label: Str) -> Bool {
  Words.of(label).has("balance forward, past due, unpaid balance")
}

pub type Total = due | this_month | bare | partial

const due_words = """
  total due, amount due, balance due, new balance, grand total, bill total, total bill,
  total amount, please pay
  """

// An earlier bill's total is a balance, and none of this one's.
pub fn total_of(label: Str) -> Total? {
  words = Words.of(label)
  if is_earlier_total(words.main_part()) { none } else { any_total_in(words) }
}

pub fn says_earlier_total(label: Str) -> Bool { is_earlier_total(Words.of(label).main_part()) }

// With one of these, a total only mentions an earlier time, or is for some part of a bill.
const other_sum_words = """
  prior to, before, after, plus, excluding, without, than, vs, change, saved, saving, financed,
  subtotal
  """

fn is_earlier_total(words: Words) -> Bool {
  words.has("previous, prior, last month")
    and any_total_in(words) is not none
    and not words.has(other_sum_words)
}

fn any_total_in(words: Words) -> Total? {
  if words.has(due_words) {
    is_another_sum = words.has("previous, last, past, after, financed, saved")
    return if is_another_sum { :partial } else { :due }
  }

  if words.has("current charge, new charge, this month s charge") { return :this_month }
  if words.text == " total " or words.text == " total charges " { return :bare }

  // "Total Mobile Protection" is a product.
  is_product =
    words.text.starts_with(" total ") and words.has("protection, protect, care, coverage")
  if words.has("total, subtotal") and not is_product { :partial } else { none }
}

// Bills also quote amounts that they aren't charging.
pub fn is_remark(label: Str) -> Bool {
  words = Words.of(label.cut('(').0)
  words.has("you, will be, is, was, saved, remaining balance, balance remaining, limit")
    and not words.has("thank you")
}

pub type Section = account | plans | monthly | equipment | taxes | one_time | other

const filler_words = "charge charges fee fees and your other credit credits this month s details"

// The section that a label begins, if it has nothing but a heading's words.
pub fn section_of(label: Str) -> Section? {
  words = Words.of(label)
  rest = words.without(filler_words)
  if rest.is_empty() {
    return if words.has("other") { :other } else { none }
  }

  match rest {
    "account" | "account wide" | "whole account" | "account level" | "shared" => :account
    "account summary" | "bill summary" | "summary" | "account monthly" => :account
    "plan" | "plans" => :plans
    "monthly" | "recurring" | "monthly recurring" | "services" | "add ons" | "discounts" => :monthly
    "services perks" | "services add ons" | "add ons services" | "features" => :monthly
    "equipment" | "devices" => :equipment
    "one time" | "onetime" | "one off" | "non recurring" | "usage" | "usage purchases" => :one_time
    "one time activity" | "account one time" | "adjustments" => :one_time
    else => if words.without("{filler_words} {tax_heading_words}").is_empty() {
      :taxes
    } else {
      none
    }
  }
}

const tax_heading_words = "taxes surcharges government governmental gov company"

// A heading may have any of these, besides the word that says what comes under it.
const heading_words = """
  service services plan plans features items adjustments activity purchases usage account period bill
  since last
  """

// The same for a row that may be a heading, which can be worded more freely than a lump sum.
pub fn heading_of(label: Str) -> Section? {
  if section_of(label) is some(section) { return section }

  words = Words.of(label)
  match words.without("{filler_words} {heading_words}") {
    "one time" | "onetime" | "one off" | "non recurring" | "nonrecurring" => :one_time
    "monthly" | "recurring" | "monthly recurring" => :monthly
    "additional" | "extra" | "miscellaneous" | "misc" | "third party" => :other
    "" if words.has("purchases") => :one_time
    "" if words.has("activity") => :other
    else => none
  }
}

pub fn mentions_account(label: Str) -> Bool { Words.of(label).has("account") }

pub fn mentions_period(label: Str) -> Bool {
  Words.of(label).has("period, cycle, statement, bill, billing, service dates")
}

// What's happened "since last bill" is this bill's.
pub fn names_another_bill(label: Str) -> Bool {
  text = Words.of(label).without("month months monthly s")
  words = text.words().list()
  if words.has("since") { return false }
  if words is [.., noun, which] and is_another_bill(which, noun) { return true }
  List
    .filled_by(words.size, at => at)
    .any(at => at > 0 and is_another_bill(words[at - 1], words[at]))
}

fn is_another_bill(which: Str, noun: Str) -> Bool {
  which is "previous" | "prior" | "last" | "next"
    and noun is "bill" | "billing" | "statement" | "invoice" | "period" | "cycle" | "service"
      | "dates"
}

const contact_words = """
  account, invoice, call, contact, questions, support, customer, order, ref, agreement, loan,
  confirmation
  """

// A bill prints the carrier's own numbers too.
pub fn is_contact(label: Str) -> Bool { Words.of(label).has(contact_words) }

// Takes "(Account owner)" out of a label, or returns none if it has no such words.
pub fn without_role(label: Str) -> Text? {
  if not label.has('(') { return none }

  lower = label.lower_ascii()
  at = try (lower.bytes.find_bytes("(account owner)")
    else lower.bytes.find_bytes("(account holder)"))
  "{label[..at]} {label[at..].cut(')').1 else ""}"
}

// The number in "Call to 555-010-1234" is the other party's.
pub fn is_call_record(label: Str) -> Bool { Words.of(label).has("call to, call from, text to") }

pub fn names_a_carrier(label: Str) -> Bool {
  Words.of(label).has("wireless, mobile, verizon, at and t, bill, statement, page")
}

pub fn could_be_a_name(label: Str) -> Bool {
  1 <= label.words().list().size <= 3
    and section_of(label) is none
    and total_of(label) is none
    and kind_of(label, 0, false) == :unclear
    and not is_contact(label)
}

// Some bills head each phone with "Line 2" or "Maya's phone", and give no number. This returns that
// title and whatever follows it.
pub fn split_phone_title(label: Str) -> (Text, Text)? {
  [first, second, ..] = label.words().list() else return none
  (kind, which) = (first.lower_ascii(), second.trim_suffix(":").lower_ascii())
  rest = label[first.size + second.size + 1..].trim_chars(ascii_set(" -:"))
  if kind is "line" | "phone" and which.size <= 2 and which.to_int() is not none {
    return ("Line {which}", rest)
  }

  is_owned = kind.ends_with("'s") and which is "phone" | "line" | "iphone" | "tablet" | "watch"
  if is_owned and rest.is_empty() { (Text(label), "") } else { none }
}

// The person's name in a phone's heading, such as "Charges for Maya Chen - iPhone 15".
pub fn owner_in(heading: Str) -> Text {
  var name = List<Text>()
  for word in heading.cut_text(" - ").0.cut_in(ascii_set(",(")).0.words() {
    if names_a_device(word) or name.size == 3 { break }
    if Words.of(word).has("charge, for, wireless, mobile, number, phone, line") { continue }
    name.push(word.trim_suffix(":").trim_suffix("'s"))
  }

  name.join(" ")
}
