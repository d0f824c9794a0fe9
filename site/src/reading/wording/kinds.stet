// The words that say what sort of charge a line is.
part of wording

const occasional_words = """
  activation, upgrade fee, late fee, late payment, late charge, overage, roaming, travelpass, pass,
  international call, international text, long distance, directory assistance, restocking, shipping,
  courtesy, goodwill, deductible, reconnect, reconnection, restoral, returned payment, sim card,
  down payment, setup, set up, purchase, pay per use, usage, convenience, change fee, termination,
  connection charge, connection fee, rebate, payoff, top up, extra data, data boost, support fee
  """

const tax_words = """
  tax, taxes, surcharge, 911, e911, 988, universal service, usf, regulatory, admin, administrative,
  gross receipts, recovery, government, franchise, relay
  """

const discount_words = """
  discount, promo, promotion, promotional, autopay, auto pay, loyalty, saving, trade in, paperless,
  off, offer, on us, bundle, free line, multi line, military, veteran, senior, student, employee
  """

const add_on_words = """
  protection, protect, insurance, warranty, care, applecare, cloud, storage, hotspot, international,
  netflix, disney, hulu, youtube, music, streaming, perk, add on, addon, access, voicemail, caller id,
  call filter, subscription, security, wideband
  """

const device_words = "device payment, installment, lease, eip, financing"

const plan_words = "plan, unlimited, magenta, go5g, essentials, talk and text, prepaid"

// What a line's own words say that it is, with the help of its sign and any count of payments. The
// order matters, since a "protection plan" is no plan.
pub fn kind_of(label: Str, is_credit: Bool, has_count: Bool) -> Kind {
  words = Words.of(label).main_part()
  if is_owed(words) or (is_credit and not has_count and is_payment(words)) { return :balance }

  is_regular = has_count or words.has("monthly, per month, add on")
  if words.has(occasional_words) and not is_regular { return :one_time }
  if words.has(tax_words) and not words.has("included") { return :tax }
  if is_credit and (has_count or words.has(discount_words)) { return :discount }
  if words.has(add_on_words) { return :add_on }
  if has_count or words.has(device_words) { return :device }
  if words.has(plan_words) { return :plan }
  if words.has("discount") { :discount } else { :unclear }
}

pub fn kind_of_charge(charge: Charge) -> Kind {
  kind_of(charge.label, is_credit: charge.amount < 0, has_count: charge.installment is not none)
}

// What the words would be on a plain charge, which has no minus and no count.
pub fn kind_of_words(label: Str) -> Kind { kind_of(label, is_credit: false, has_count: false) }

// Whether a line is a discount, when its amount's sign can't help to tell. A plan or an add-on may
// have a discount's word too, as "Magenta Military" and "Sports bundle" do.
pub fn names_a_discount(label: Str, has_count: Bool) -> Bool {
  // It has to be a discount if it's given a minus.
  if kind_of(label, is_credit: true, has_count: has_count) != :discount { return false }
  if sounds_like_a_credit(label) { return true }

  words = Words.of(label).main_part()
  if words.has("fee, chargeback, reversal, one off, pay off") { return false }

  // If it would be nothing else with no minus, a discount's word is enough. A discount may be
  // counted too, so only a count of payments says otherwise.
  counts_payments = has_count and mentions_payments(label)
  if kind_of(label, is_credit: false, has_count: counts_payments) == :unclear {
    return Words.of(words.without("bundle bundles")).has(discount_words)
  }

  // "Device promo" is a promo, but "Promo plan" is a plan.
  head = Words.of(label.cut('(').0).main_part().text
  ["promo", "promotion", "savings", "trade in", "on us"].any(it => head.ends_with(" {it} "))
}

pub fn sounds_like_a_credit(label: Str) -> Bool {
  Words.of(label).main_part().has("discount, credit, refund, payment received, thank you")
}

pub fn says_sales_tax(label: Str) -> Bool {
  Words.of(label).has("sales tax, equipment tax, device tax")
}

pub fn says_only_payment(label: Str) -> Bool {
  Words.of(label).without("payment installment credit month").is_empty()
}

pub fn says_payment_plan(label: Str) -> Bool { Words.of(label).has("payment plan") }

pub fn mentions_payments(label: Str) -> Bool { Words.of(label).has("payment, {device_words}") }

pub fn names_a_device(label: Str) -> Bool {
  Words.of(label).has("iphone, ipad, galaxy, pixel, moto, watch, tablet, device, case, charger")
}
