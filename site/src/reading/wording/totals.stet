// The words for an amount that a bill adds up or quotes, and doesn't charge.
part of wording

pub type Total = due | this_month | bare | partial

const due_words = """
  total due, amount due, balance due, new balance, grand total, bill total, total bill,
  total amount, please pay
  """

// An earlier bill's total is a balance, and none of this one's.
pub fn total_of(label: Str) -> Total? {
  words = Words.of(label)
  if is_earlier_total(words.main_part()) { none } else { any_total_in(words) }
}

pub fn says_earlier_total(label: Str) -> Bool { is_earlier_total(Words.of(label).main_part()) }

// With one of these, a total only mentions an earlier time, or is for some part of a bill.
const other_sum_words = """
  prior to, before, after, plus, excluding, without, than, vs, change, saved, saving, financed,
  subtotal
  """

fn is_earlier_total(words: Words) -> Bool {
  words.has("previous, prior, last month")
    and any_total_in(words) is not none
    and not words.has(other_sum_words)
}

fn any_total_in(words: Words) -> Total? {
  if words.has(due_words) {
    is_another_sum = words.has("previous, last, past, after, financed, saved")
    return if is_another_sum { :partial } else { :due }
  }

  if words.has("current charge, new charge, this month s charge") { return :this_month }
  if words.text == " total " or words.text == " total charges " { return :bare }

  // "Total Mobile Protection" is a product.
  is_product =
    words.text.starts_with(" total ") and words.has("protection, protect, care, coverage")
  if words.has("total, subtotal") and not is_product { :partial } else { none }
}

// Bills also quote amounts that they aren't charging.
pub fn is_remark(label: Str) -> Bool {
  words = Words.of(label.cut('(').0)
  words.has("you, will be, is, was, saved, remaining balance, balance remaining, limit")
    and not words.has("thank you")
}
