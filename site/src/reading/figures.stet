// Reads the figures that bills are written in. Each function looks at the start of some text, and
// returns what it found there along with the rest of the text.
import ../bill { Installment }
import ../money { Amount }

pub fn split_digits(text: Str) -> (Str, Str) {
  size = text.bytes.find_where(byte => not byte.is_digit()) else text.size
  (text[..size], text[size..])
}

pub fn split_letters(text: Str) -> (Str, Str) {
  size = text.bytes.find_where(byte => not is_letter(byte)) else text.size
  (text[..size], text[size..])
}

pub fn is_letter(byte: u8) -> Bool { byte is 'a'..='z' | 'A'..='Z' }

// Whether a figure can end here, and isn't just the start of a longer one or of a word like "5G".
pub fn is_figure_end(rest: Str) -> Bool {
  match rest.bytes {
    [] => true
    ['.', next, ..] => not next.is_digit()
    [next, ..] => not (next.is_digit() or is_letter(next) or next == '%')
  }
}

// Reads a whole number of a few digits.
pub fn read_number(text: Str, most_digits: Int) -> (Int, Str)? {
  (digits, rest) = split_digits(text)
  if digits.size > most_digits { return none }
  (try digits.to_int(), rest)
}

// Reads $12, $.99, 1,234.50 or +$5.00.
// A credit is -$5.00, $-5.00, ($5.00), $(5.00), 5.00- or 5.00 CR.
pub fn read_amount(text: Str) -> (Amount, Str)? {
  lead_size = text.bytes.find_where(byte => byte is not '(' | '-' | '+' | '$') else return none
  lead = text[..lead_size]
  if lead.size > 3 or lead.count("-") > 1 { return none }

  has_sign = lead.has('$')
  figure = if has_sign { text[lead_size..].trim_start() } else { text[lead_size..] }
  (cents, after_figure) = try read_cents(figure, has_sign)
  closed = if lead.has('(') { try after_figure.strip_prefix(")") } else { after_figure }
  (has_credit_mark, rest) = read_credit_mark(closed)
  if not is_figure_end(rest) { return none }

  is_credit = has_credit_mark or lead.has('-') or lead.has('(')
  (try Amount.of(if is_credit { -cents } else { cents }), rest)
}

// Without a dollar sign, only a figure with two decimals is taken for money.
fn read_cents(text: Str, has_sign: Bool) -> (Int, Str)? {
  is_only_cents = has_sign and text.starts_with(".") and split_digits(text[1..]).0.size == 2
  var (dollars, rest) = if is_only_cents { (0, text) } else { try read_number(text, 7) }
  while rest.starts_with(",") and split_digits(rest[1..]).0.size == 3 and dollars < 10_000 {
    dollars = dollars * 1000 + try rest[1..4].to_int()
    rest = rest[4..]
  }

  if rest.starts_with(".") and split_digits(rest[1..]).0.size == 2 {
    return (dollars * 100 + try rest[1..3].to_int(), rest[3..])
  }

  if not has_sign { return none }
  if rest.starts_with(".") and split_digits(rest[1..]).0.size == 1 {
    return (dollars * 100 + (try rest[1..2].to_int()) * 10, rest[2..])
  }

  (dollars * 100, rest)
}

fn read_credit_mark(text: Str) -> (Bool, Str) {
  if text == "-" { return (true, "") }
  (word, rest) = split_letters(text.trim_start())
  if word.equals_no_case_ascii("cr") { (true, rest) } else { (false, text) }
}

// Payment plans run for these many months, which tells 14/36 from a date.
pub const usual_terms = [12, 18, 24, 30, 36, 48]

// Reads "14 of 36" or "14/36".
pub fn read_installment(text: Str) -> (Installment, Str)? {
  (number, after) = try read_number(text, 2)
  second = after.strip_prefix(" of ") else after.strip_prefix("/")
  (out_of, rest) = try read_number(try second, 2)
  if after.starts_with("/") and (not usual_terms.has(out_of) or rest.starts_with("/")) {
    return none
  }

  if not (1 <= number <= out_of) or not is_figure_end(rest) { return none }

  (Installment { number, out_of }, rest)
}

// Reads a ten-digit number however it's punctuated, even with some digits blanked out by x or *.
// It comes back in one spelling, so that both bills agree on it.
pub fn read_phone(text: Str) -> (Text, Str)? {
  local = text.strip_prefix("+1") else text.strip_prefix("1-") else text
  (area, after_area) = try read_phone_group(local.trim_start().trim_prefix("("), 3)
  (exchange, after_exchange) = try read_phone_group(skip_gap(after_area.trim_prefix(")")), 3)
  (line, rest) = try read_phone_group(skip_gap(after_exchange), 4)
  if not is_figure_end(rest) or line.contains("x") { return none }

  ("({area}) {exchange}-{line}", rest)
}

fn read_phone_group(text: Str, size: Int) -> (Text, Str)? {
  group = try text.slice(0, size)
  if not group.bytes.all(byte => byte.is_digit() or byte is 'x' | 'X' | '*') { return none }
  (group.lower_ascii().replace("*", "x"), text[size..])
}

fn skip_gap(text: Str) -> Str {
  if text.bytes is [' ' | '-' | '.', ..] { text[1..] } else { text }
}
