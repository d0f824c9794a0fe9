// Finds the rows that name the family's phones, and whose each one is.
import ./rows { Row }
import ./wording

pub fn mark_phones(rows: [Row]) -> List<Row> {
  var marked = rows.map(with_own_phone)
  if marked.any(row => row.phone is not none) { return marked }

  // In a bill that was typed by hand, a name above a plan may be all that there is. A "payment
  // plan" shows whose lines these are as well as any, so a count makes no difference.
  for index in 1..rows.size {
    (above, row) = (rows[index - 1], rows[index])
    is_plan = row.amount is not none and row.kind_without_count() == :plan
    if is_plan and is_only_a_name(above) { marked[index - 1] = Row { phone: above.label } }
  }

  marked
}

const toll_free: List<Text> = ["(800)", "(833)", "(844)", "(855)", "(866)", "(877)", "(888)"]

// Leaves a row with a phone only if that's one of the family's.
fn with_own_phone(row: Row) -> Row {
  is_elsewhere = if row.amount is none {
    wording.is_contact(row.label)
  } else {
    wording.is_call_record(row.label)
  }

  if row.phone is some(number) and (is_elsewhere or toll_free.has(number[..5])) {
    return Row { ..row, phone: none }
  }

  (title, rest) = wording.split_phone_title(row.label) else return row
  Row {
    ..row,
    phone: row.phone else title,
    label: if rest.is_empty() and row.phone is not none { title } else { rest },
  }
}

fn is_only_a_name(row: Row) -> Bool {
  row == Row { label: row.label }
    and wording.could_be_a_name(row.label)
    and not wording.names_a_carrier(row.label)
}

// A phone's owner is named beside its number, or else just above or below it.
pub fn owners_of(rows: [Row], are_headings: [Bool]) -> Map<Text, Text> {
  var owners = Map<Text, Text>()
  for index, row in rows {
    phone = row.phone else continue
    if not are_headings[index] or owners.has(phone) or wording.total_of(row.label) is not none {
      continue
    }

    var labels: List<Text> = [row.label]
    if index > 0 and are_headings[index - 1] and heads_a_number(rows, index - 1) {
      labels.push(rows[index - 1].label)
    }

    if rows.get(index + 1) is some(below) and is_only_a_name(below) { labels.push(below.label) }
    if labels.map(label => wording.owner_in(label)).first_where(name => not name.is_empty())
        is some(owner) {
      owners[phone] = owner
    }
  }

  owners
}

// Whether a row could be a name, with a phone number by itself on the next one.
pub fn heads_a_number(rows: [Row], index: Int) -> Bool {
  below = rows.get(index + 1) else return false
  below.phone is not none
    and below.label.is_empty()
    and rows[index].phone is none
    and wording.could_be_a_name(rows[index].label)
}
