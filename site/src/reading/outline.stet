// Works out where each row stands in a bill: under which phone, under which heading, and whether
// it only adds up other rows.
import ../bill { whole_account }
import ./rows { Row }
import ./wording { Section }

pub data Placed {
  row: Row,
  phone: Text,
  section: Section?,
  // It heads a phone or a section, so any amount on it is the sum of the rows below.
  is_heading: Bool,
}

pub fn outline(rows: [Row]) -> List<Placed> {
  labeled = rows.map(with_own_phone)
  headings = find_headings(labeled)
  var placed = List<Placed>(), place = Place {}
  for index, row in labeled {
    place.advance(row, headings[index])
    placed.push(Placed {
      row,
      phone: place.phone,
      section: place.section,
      is_heading: headings[index],
    })
  }

  placed
}

// Some bills have sections within each phone, and others have phones within each section.
type Place {
  phone: Text = whole_account,
  section: Section? = none,
  could_have_phones: Bool = false,
  has_phones_inside: Bool = false,
}

fn Place.advance(edit self, row: Row, is_heading: Bool) {
  if row.phone is some(phone) {
    @has_phones_inside = @has_phones_inside or @could_have_phones
    if not @has_phones_inside { @section = none }
    (@phone, @could_have_phones) = (phone, false)
  } else if is_heading {
    if @has_phones_inside or wording.mentions_account(row.label) { @phone = whole_account }
    @section = wording.section_of(row.label)
    if @section == :account { @phone = whole_account }
    @could_have_phones = @phone == whole_account and @section != :account
    @has_phones_inside = false
  } else if row.amount is not none {
    @could_have_phones = false
  }
}

const toll_free: List<Text> = ["(800)", "(833)", "(844)", "(855)", "(866)", "(877)", "(888)"]

// Leaves a row with a phone only if that's one of the family's.
fn with_own_phone(row: Row) -> Row {
  if row.phone is some(number) and (wording.is_contact(row.label) or toll_free.has(number[..5])) {
    return Row { ..row, phone: none }
  }

  (title, rest) = wording.split_phone_title(row.label) else return row
  Row {
    ..row,
    phone: row.phone else title,
    label: if rest.is_empty() and row.phone is not none { title } else { rest },
  }
}

// This goes from the bottom up, so that an inner subtotal is known before the one around it.
fn find_headings(rows: [Row]) -> List<Bool> {
  var headings = List.filled(rows.size, false)
  for index in reverse 0..rows.size {
    row = rows[index]
    if row.phone is none and wording.section_of(row.label) is none { continue }

    amount = row.amount else 0
    is_bare_phone = row.phone is not none
      and row.span is none
      and wording.kind_of(row.label, amount, row.installment is not none) == :unclear
    headings[index] = row.amount is none
      or is_bare_phone
      or is_sum_of_rows(row, rows[index + 1..], headings[index + 1..])
  }

  headings
}

fn is_sum_of_rows(heading: Row, below: [Row], are_headings: [Bool]) -> Bool {
  var sum = 0, count = 0
  for index, row in below {
    if heading.phone is not none and row.phone is not none { break }
    amount = row.amount else continue
    if are_headings[index] or wording.total_of(row.label) is not none { continue }

    sum += amount
    count += 1

    // Two charges in a row may just happen to cost the same.
    is_peer = heading.phone is not none or wording.section_of(row.label) is not none
    if heading.amount == sum and (count > 1 or not is_peer) { return true }
  }

  false
}
