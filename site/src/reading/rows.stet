// Takes each line of a pasted bill apart into its words and its figures.
import ../bill { Kind }
import ../money { Amount }
import ./counts {
  Count, is_a_measure, is_a_page_heading, joined_count, mark_lone_count, read_count,
}
import ./dates { WrittenDate, WrittenSpan, is_end_of_a_number, read_date, read_ending, read_span }
import ./figures { is_letter, read_amount, read_number, read_phone, split_letters }
import ./wording

pub data Row {
  label: Text = "",
  amount: Amount? = none,
  // The amount has no sign of its own, but there's a dash before it, which may be a minus.
  has_loose_dash: Bool = false,
  phone: Text? = none,
  span: WrittenSpan? = none,
  // The words that lead up to its span, and any that follow it if they lead to no other figure.
  span_words: Text = "",
  date: WrittenDate? = none,
  ending: WrittenDate? = none,
  // The word before its ending is "through", which may only say how far it's paid for.
  says_through: Bool = false,
  // Such as "12/24" or "1 of 2". What it means is left to ./counts.
  count: Count? = none,
  says_monthly: Bool = false,
  // The amount is in the middle of a sentence, and not at the end of a row.
  is_prose: Bool = false,
}

pub fn Row.is_credit(self) -> Bool { @amount is some(amount) and amount < 0 }

pub fn Row.has_lone_count(self) -> Bool { @count is some(count) and count.is_alone }

// What the row seems to be by itself, before its place and the other bill are looked at.
pub fn Row.apparent_kind(self) -> Kind {
  wording.kind_of(@label, is_credit: @is_credit(), has_count: @count is not none)
}

// A count makes most lines a device's payment or a discount, so this is what to ask while it may
// be a date or a page's number.
pub fn Row.kind_without_count(self) -> Kind {
  wording.kind_of(@label, is_credit: @is_credit(), has_count: false)
}

// Text that's copied from a web page often has each cell on a line of its own, so a line with only
// figures is joined to the one above it.
pub fn read_rows(text: Str) -> List<Row> {
  var rows = List<Row>()
  for line in text.lines() {
    var row = without_role(read_row(without_list_number(plain(line).trim())))
    row.says_monthly = wording.says_monthly(line)
    if row == Row {} or is_a_page_heading(row) { continue }

    mark_lone_count(edit row)
    if rows.last() is some(above) and continues(above, row) {
      rows[rows.size - 1] = joined(above, row)
    } else {
      rows.push(row)
    }
  }

  forget_paid_through(edit rows)
  for edit row in rows {
    if row.has_loose_dash {
      row.read_dash(is_minus: wording.names_a_discount(row.label, has_count: row.count is not none))
    }
  }

  rows
}

// Beside a name or a phone's number, "(Account owner)" would make that number the account's.
fn without_role(take row: Row) -> Row {
  label = tidy(wording.without_role(row.label) else return row)
  if row.phone is not none or label.is_empty() or wording.could_be_a_name(label) {
    row.label = label
  }

  row
}

// A line may give this bill's period beside something else, such as the next bill's date.
pub fn Row.has_another_bills_span(self) -> Bool {
  @span is not none
    and wording.names_another_bill(@label)
    and (wording.names_another_bill(@span_words) or not wording.mentions_period(@span_words))
}

pub fn Row.read_dash(edit self, is_minus: Bool) {
  if @has_loose_dash and @amount is some(amount) {
    @amount = if is_minus { -amount.abs() } else { amount.abs() }
  }
}

// If a plan is billed "through Jan 7", that's how this bill dates its month, and nothing ends then.
// This goes by words alone, since the rows' dashes and counts have yet to be settled.
fn forget_paid_through(edit rows: List<Row>) {
  plans = rows.filter(row => row.says_through and wording.kind_of_words(row.label) == :plan)
  for edit row in rows {
    if row.says_through and plans.any(plan => plan.ending == row.ending) { row.ending = none }
  }
}

const look_alikes: List<(Text, Text)> = [
  ("−", "-"), ("–", "-"), ("—", "-"), ("‑", "-"), ("’", "'"), ("\t", " "), ("\u{a0}", " "),
  ("\u{202f}", " "), ("•", " "), ("·", " "), ("|", " "),
]

fn plain(text: Str) -> Text {
  var result = without_monthly_units(text)
  for (fancy, simple) in look_alikes { result = result.replace(fancy, simple) }
  result
}

// "$45/mo" is what the row charges, unlike a price by the day.
fn without_monthly_units(line: Str) -> Text {
  var result = ""
  for at, part in line.split('/').list() {
    (unit, rest) = split_letters(part)
    if at == 0 {
      result.add(part)
    } else if unit.lower_ascii() is "mo" | "month" | "monthly" {
      result.add(rest.trim_prefix("."))
    } else {
      result.add("/{part}")
    }
  }

  result
}

// Some bills number their rows, and a charge's number changes from month to month.
fn without_list_number(line: Str) -> Str {
  (_, rest) = read_number(line, 3) else return line
  rest.strip_prefix(". ") else line
}

fn continues(above: Row, row: Row) -> Bool {
  if row.has_lone_count() { return true }
  if row.count is not none and row.amount is none and wording.says_only_payment(row.label) {
    return above.count is none
  }

  if not row.label.is_empty() { return false }
  if row.phone is not none {
    return above == Row { label: above.label } and wording.could_be_a_name(above.label)
  }

  (above.amount is none or row.amount is none) and (above.span is none or row.span is none)
}

fn joined(above: Row, row: Row) -> Row {
  Row {
    ..above,
    amount: above.amount else row.amount,
    has_loose_dash: above.has_loose_dash or row.has_loose_dash,
    phone: above.phone else row.phone,
    span: above.span else row.span,
    date: above.date else row.date,
    ending: above.ending else row.ending,
    says_through: above.says_through or row.says_through,
    count: joined_count(above, row),
    says_monthly: above.says_monthly or row.says_monthly,
  }
}

fn read_row(line: Str) -> Row {
  var row = Row {}, words = "", rest = line
  var amount_at = 0, is_in_remark = false, is_in_word = false
  var span_words_at = 0, span_at = 0, is_span_last = true
  while not rest.is_empty() {
    had_span = row.span is not none
    if not is_in_word and read_detail(rest, edit row) is some(after) {
      if had_span { is_span_last = false } else { (span_words_at, span_at) = (span_at, words.size) }
      rest = after
    } else if not is_in_word and read_amount(rest) is some((amount, after)) {
      if not is_in_remark and not is_rate(after) {
        (row.amount, amount_at) = (amount, words.size)
        row.has_loose_dash = amount > 0 and line[..line.size - rest.size].trim_end().ends_with("-")
      }

      rest = after
    } else {
      is_in_remark = is_in_remark or opens_remark(rest)
      next = rest.first_chars(1)
      if not is_in_remark { words.add(next) }
      if next == ")" { is_in_remark = false }
      rest = rest[next.size..]
      is_in_word = is_letter(next[0])
        or next[0].is_digit()
        or is_end_of_a_number(line[..line.size - rest.size], rest)
    }
  }

  if row.span is not none {
    row.span_words = words[span_words_at..if is_span_last { words.size } else { span_at }]
  }

  with_words(row, words, amount_at)
}

// Fills in the figure that the text starts with, if it isn't an amount, and returns what follows.
fn read_detail(text: Str, edit row: Row) -> Str? {
  if read_phone(text) is some((phone, rest)) {
    row.phone = row.phone else phone
    return rest
  }

  if read_span(text) is some((span, rest)) {
    row.span = row.span else span
    return rest
  }

  if read_ending(text) is some((date, rest)) {
    (row.ending, row.says_through) =
      (date, split_letters(text).0.lower_ascii() is "through" | "thru")
    return rest
  }

  if read_count(text) is some((count, rest)) {
    if is_a_measure(rest) { return none }
    row.count = count
    return rest
  }

  (date, rest) = try read_date(text)
  row.date = row.date else date
  rest
}

// "$2.58/day" is a price, and "12.45 GB" is a measure.
fn is_rate(after_figure: Str) -> Bool {
  unit = split_letters(after_figure.trim_start()).0.lower_ascii()
  after_figure.starts_with("/") or unit is "gb" | "mb" | "min" | "minutes" | "each"
}

// An amount in a remark, such as "($611.10 remaining)", isn't what the row charges.
fn opens_remark(text: Str) -> Bool {
  text.starts_with("(") and text.first_bytes(80).cut(')') is (inside, some(_)) and inside.has('$')
}

fn with_words(row: Row, words: Str, amount_at: Int) -> Row {
  label = tidy(words)
  amount = row.amount else return Row { ..row, label }
  (before, after) = (words[..amount_at], words[amount_at..])

  // In "Discount - $10.00" the dash is a minus sign, but in "Plan - $70.00" it's only a dash.
  is_credit = before.trim_end().ends_with(" -") and wording.sounds_like_a_credit(label)
  is_prose = not before.is_blank() and tidy(after).words().list().size > 2
  Row {
    ..row,
    label,
    is_prose,
    amount: if is_credit { -amount.abs() } else { amount },
    has_loose_dash: row.has_loose_dash and not is_credit,
  }
}

const loose_punctuation = ascii_set(" .,:;-_=*#")

// Clears away the brackets, dots and dashes that the figures have left behind.
fn tidy(words: Str) -> Text {
  var label = words.words().list().join(" ")
  for (messy, neat) in [
    ("( ", "("), (" )", ")"), ("(,", "("), (",)", ")"), ("( ", "("), ("()", ""),
  ] {
    label = label.replace(messy, neat)
  }

  label.words().list().join(" ").trim_chars(loose_punctuation)
}
