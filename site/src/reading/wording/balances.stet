// The words for what earlier bills left owing, and for its payment.
part of wording

const balance_words = """
  previous balance, prior balance, opening balance, beginning balance, balance brought forward,
  previous bill, last bill, balance forward, past due, unpaid balance
  """

pub fn names_a_balance(label: Str) -> Bool {
  is_owed(Words.of(label).main_part()) and total_of(label) is none
}

fn is_owed(words: Words) -> Bool {
  (words.has(balance_words) or is_earlier_total(words))
    and not words.has("late fee, late charge, late payment")
}

// Whether a credit that directly follows an earlier balance is its payment. There, "AutoPay" and
// "from savings" only say how it was paid.
pub fn pays_a_balance(label: Str, equals_it: Bool) -> Bool {
  words = Words.of(label)
  rest = Words.of(words.text.replace(" from savings ", " ")).without("autopay auto")
  (equals_it or words.has("payment, paid, pay, autopay"))
    and not Words.of(rest).has("{plan_words}, {discount_words}")
    and total_of(label) is none | some(:partial)
}

fn is_payment(words: Words) -> Bool {
  words.has("payment, paid") and not words.has("credit, discount, promo, device, refund, fee")
    or words.has("card payment")
}

// The sum that earlier bills and their payments come to, which some bills give as well as its
// parts.
pub fn says_net_balance(label: Str) -> Bool {
  Words.of(label).has("balance forward, past due, unpaid balance")
}
