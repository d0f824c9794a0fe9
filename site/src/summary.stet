// The whole explanation, in a few sentences.
import ./bill { Bill }
import ./comparison { Comparison }
import ./money { Cents, more_or_less, unsigned }

pub fn headline(difference: Cents) -> Text {
  if difference == 0 { return "Both bills come to the same amount." }
  "This bill is {unsigned(difference)} {if difference > 0 { "higher" } else { "lower" }}."
}

// The three amounts in these sentences add up to the difference.
pub fn explanation(comparison: Comparison) -> Text {
  lasting = comparison.changes.sum(change => change.lasting())
  passing = comparison.changes.sum(change => change.passing())
  var sentences = List<Text>()
  if lasting != 0 {
    sentences.push(
      "Your monthly charges went {if lasting > 0 { "up" } else { "down" }} by {unsigned(lasting)}."
    )
  }

  if passing != 0 {
    effect = if passing > 0 { "added" } else { "took off" }
    sentences.push("One-time items and partial months {effect} {unsigned(passing)}.")
  }

  if comparison.remainder != 0 {
    direction = if comparison.remainder > 0 { "rise" } else { "drop" }
    sentences.push(
      "No line on either bill explains a {direction} of {unsigned(comparison.remainder)}."
    )
  }

  if not sentences.is_empty() { return sentences.join(" ") }
  is_the_same = comparison.changes.all(change => change.event == :repeated_fee)
  if is_the_same { "Nothing has changed." } else { "The changes cancel out." }
}

// Says how each bill's total differs from the sum of its lines.
pub fn explain_remainder(comparison: Comparison) -> Text {
  sentences = [
    unitemized_on("Last month's", comparison.earlier),
    unitemized_on("This month's", comparison.later),
  ]
  sentences.filter_map(sentence => sentence).join(" ")
}

fn unitemized_on(which: Str, bill: Bill) -> Text? {
  unitemized = bill.unitemized()
  if unitemized == 0 { return none }
  "{which} total is {more_or_less(unitemized)} than its lines add up to."
}
