// Works out where each row stands in a bill: under which phone, under which heading, and whether
// it only adds up other rows.
import ../bill { Kind, whole_account }
import ./balances { mark_payments }
import ./counts { drop_counts_of_payments }
import ./dates { WrittenSpan }
import ./phones { heads_a_number, mark_phones, owners_of }
import ./rows { Row }
import ./sides { Both }
import ./wording { Section }

pub data Placed {
  row: Row,
  phone: Text,
  // The phone that it's under, if it has some other number.
  paid_by: Text?,
  section: Section?,
  // It heads a phone or a section, so any amount on it is the sum of the rows below.
  is_heading: Bool,
  is_dated_by_its_heading: Bool,
  // A row with an amount has a key, which outlasts edits to the rest of the bill.
  key: Text = "",
  correction: Kind? = none,
  // It's an earlier balance with its payment just below it, or it's that payment.
  is_balance_or_payment: Bool = false,
}

pub fn Placed.label(self) -> Text {
  if @row.label.is_empty() { @row.phone else "No description" } else { @row.label }
}

pub fn Placed.is_listed_as_one_time(self) -> Bool {
  @section == :one_time or wording.says_one_time(@row.label)
}

pub data Outline { rows: List<Placed>, owners: Map<Text, Text> }

// The corrections are what the family says each line is, by its key.
pub fn outline(rows: [Row], corrections: Map<Text, Kind>) -> Outline {
  marked = mark_phones(rows)
  headings = find_headings(marked)
  var placed = List<Placed>(), place = Place {}
  for index, row in marked {
    place.advance(row, headings[index])
    span = row.span else place.month_for(row)
    phone = row.phone else place.phone
    placed.push(Placed {
      row: Row { ..row, span },
      phone,
      paid_by: if phone == place.phone { none } else { place.phone },
      section: place.section,
      is_heading: headings[index],
      is_dated_by_its_heading: span != row.span,
    })
  }

  // A correction may change a row's sign or make it a balance, and payments are found by those.
  add_keys(edit placed)
  add_corrections(edit placed, corrections)
  mark_payments(edit placed)
  drop_counts_of_payments(edit placed)
  Outline { rows: placed, owners: owners_of(marked, headings) }
}

// A stray number is one of the family's after all if either bill gives it a place of its own.
pub fn settle_payers(edit outlines: Both<Outline>) {
  family = Set.of(outlines.earlier.own_phones() + outlines.later.own_phones())
  outlines.earlier.leave_to(family)
  outlines.later.leave_to(family)
}

fn Outline.own_phones(self) -> List<Text> { @rows.map(it => it.paid_by else it.phone) }

fn Outline.leave_to(edit self, family: Set<Text>) {
  for edit placed in @rows {
    if family.has(placed.phone) { placed.paid_by = none }
  }
}

fn add_keys(edit rows: List<Placed>) {
  var times_seen = Map<Text, Int>()
  for edit placed in rows {
    amount = placed.row.amount else continue

    // The key mustn't depend on how a dash is read, since a correction can change that.
    stem = "{placed.phone}|{placed.label()}|{if placed.row.has_loose_dash { amount.abs() } else { amount }}"
    times_seen.get_or_insert(stem, 0) += 1
    placed.key = "{stem}|{times_seen[stem]}"
  }
}

fn add_corrections(edit rows: List<Placed>, corrections: Map<Text, Kind>) {
  for edit placed in rows {
    if placed.row.amount is none { continue }

    placed.correction = corrections.get(placed.key)
    if placed.correction is some(kind) and kind.is_monthly {
      placed.row.read_dash(is_minus: kind == :discount)
    }
  }
}

// Some bills have sections within each phone, and others have phones within each section.
type Place {
  phone: Text = whole_account,
  is_phone_from_a_heading: Bool = false,
  section: Section? = none,
  section_span: WrittenSpan? = none,
  could_have_phones: Bool = false,
  has_phones_inside: Bool = false,
}

fn Place.advance(edit self, row: Row, is_heading: Bool) {
  if row.phone is some(phone) {
    if not is_heading and @has_a_stray_number(row) { return }
    @is_phone_from_a_heading = is_heading
    @has_phones_inside = @has_phones_inside or @could_have_phones
    if not @has_phones_inside { @section = none }
    (@phone, @could_have_phones) = (phone, false)
  } else if is_heading {
    if @has_phones_inside or wording.mentions_account(row.label) { @phone = whole_account }
    (@section, @section_span) = (wording.heading_of(row.label), row.span)
    if @section == :account { @phone = whole_account }
    @could_have_phones =
      @phone == whole_account and @section is some(section) and section != :account
    @has_phones_inside = false
  } else if row.amount is not none {
    @could_have_phones = false
  }
}

// Under a phone's heading, a charge's number may be a callee's or a loan's. So unless that charge
// is a plan, the number isn't for the rows below it.
fn Place.has_a_stray_number(self, row: Row) -> Bool {
  @is_phone_from_a_heading and @phone != whole_account and row.apparent_kind() != :plan
}

// A heading such as "Monthly charges Oct 6 - Nov 5" dates the whole months that are listed under
// it.
fn Place.month_for(self, row: Row) -> WrittenSpan? {
  is_monthly = @section == :monthly or @section == :plans
  is_whole = row.amount is some(amount) and amount > 0 and not wording.says_partial(row.label)
  if is_monthly and is_whole { @section_span } else { none }
}

// This goes from the bottom up, so that an inner subtotal is known before the one around it.
fn find_headings(rows: [Row]) -> List<Bool> {
  var headings = List.filled(rows.size, false)
  for index in reverse 0..rows.size {
    row = rows[index]
    is_title = row.phone is not none or is_worded_as_a_heading(row)
    if not is_title and not heads_a_number(rows, index) { continue }

    is_bare_phone = row.phone is not none and row.span is none and row.apparent_kind() == :unclear
    headings[index] = row.amount is none
      or is_bare_phone
      or is_sum_of_rows(row, rows[index + 1..], headings[index + 1..])
  }

  headings
}

// With an amount, "Monthly plan" or "Extra charge" is likelier to be a charge.
fn is_worded_as_a_heading(row: Row) -> Bool {
  section = wording.heading_of(row.label) else return false
  row.amount is none or section == :one_time or wording.section_of(row.label) is not none
}

fn is_sum_of_rows(heading: Row, below: [Row], are_headings: [Bool]) -> Bool {
  var sum = 0, count = 0
  for index, row in below {
    if heading.phone is not none and row.phone is not none { break }
    amount = row.amount else continue
    if are_headings[index] or wording.total_of(row.label) is not none { continue }

    sum += amount
    count += 1

    // Two charges in a row may just happen to cost the same.
    is_peer = heading.phone is not none or wording.section_of(row.label) is not none
    if heading.amount == sum and (count > 1 or not is_peer) { return true }
  }

  false
}
