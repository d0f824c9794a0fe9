// The words that say when a charge is for, how often it comes, and which bill some dates are for.
part of wording

const partial_words = "partial, prorated, pro rated, prorate, proration, unused"

pub fn says_partial(label: Str) -> Bool { Words.of(label).has(partial_words) }

pub fn says_one_time(label: Str) -> Bool {
  Words.of(label).has("one time, onetime, one off, non recurring, nonrecurring")
}

const monthly_words = "monthly, recurring, per month, per mo, a month, each month, every month"

// This takes a whole line, since "/mo" is no part of a label.
pub fn says_monthly(line: Str) -> Bool { Words.of(line.replace("/", " per ")).has(monthly_words) }

pub fn months_named(label: Str) -> List<Int> {
  Words.of(label).text.words().list().filter_map(month_called)
}

pub fn mentions_period(label: Str) -> Bool {
  Words.of(label).has("period, cycle, statement, bill, billing, service dates")
}

// What's happened "since last bill" is this bill's.
pub fn names_another_bill(label: Str) -> Bool {
  text = Words.of(label).without("month months monthly s")
  words = text.words().list()
  if words.has("since") { return false }
  if words is [.., noun, which] and is_another_bill(which, noun) { return true }
  List
    .filled_by(words.size, at => at)
    .any(at => at > 0 and is_another_bill(words[at - 1], words[at]))
}

fn is_another_bill(which: Str, noun: Str) -> Bool {
  which is "previous" | "prior" | "last" | "next"
    and noun is "bill" | "billing" | "statement" | "invoice" | "period" | "cycle" | "service"
      | "dates"
}
