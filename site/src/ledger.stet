// Sets the two bills side by side, charge by charge for each phone.
import fields
import ./bill { Charge, whole_account }
import ./changes { Change }
import ./comparison { Comparison }
import ./forecast { Outlook }
import ./marks { remainder_title }
import ./money { Cents }
import ./pairing { Pair, billed, pair_up }
import ./people { People }

// An amount is none where a bill has no such charge.
pub data Entry {
  id: Text,
  phone: Text,
  label: Text,
  note: Text,
  before: Cents?,
  after: Cents?,
  difference: Cents,
  has_changed: Bool,
}

pub Entry is fields.Fields

pub fn entries_of(comparison: Comparison, people: People) -> List<Entry> {
  all = (comparison.changes + comparison.unchanged).sorted_by(change => Int(change.subject().kind))
  var entries = all.flat_map(
    change => pair_up(
      change.pair.before,
      change.pair.after,
      outlook => row_key(outlook.charge, change.pair),
    ).map(pair => entry_of(pair, change, people))
  )

  (before, after) = (comparison.earlier.unitemized(), comparison.later.unitemized())
  if before != 0 or after != 0 {
    entries.push(Entry {
      id: "remainder",
      phone: people.name(whole_account),
      label: remainder_title,
      note: "",
      before,
      after,
      difference: after - before,
      has_changed: after != before,
    })
  }

  entries
}

// Within a change, a charge faces its namesake, or else whatever took its place.
fn row_key(charge: Charge, change: Pair) -> Text {
  if charge.is_partial or charge.is_reversal() {
    return "{charge.phone}|{charge.name}|{charge.days?.text() else ""}|{charge.amount < 0}"
  }

  has_namesake = has_whole(change.before, charge.name) and has_whole(change.after, charge.name)
  "{charge.phone}|{if has_namesake or charge.kind is :tax | :balance { charge.name } else { "" }}"
}

fn has_whole(outlooks: [Outlook], name: Str) -> Bool {
  outlooks.any(
    it => it.charge.name == name and not it.charge.is_partial and not it.charge.is_reversal()
  )
}

fn entry_of(pair: Pair, change: Change, people: People) -> Entry {
  shown = if pair.after.is_empty() { pair.before } else { pair.after }
  Entry {
    id: "{change.pair.key}|{pair.key}",
    phone: people.name_and_number(shown[0].charge.phone),
    label: shown.map(outlook => outlook.charge.label).join(" + "),
    note: note_on(pair, shown[0].charge, change),
    before: if pair.before.is_empty() { none } else { billed(pair.before) },
    after: if pair.after.is_empty() { none } else { billed(pair.after) },
    difference: pair.difference(),
    has_changed: pair.difference() != 0 or change.event is :renamed | :plan_changed,
  }
}

fn note_on(pair: Pair, charge: Charge, change: Change) -> Text {
  if charge.is_partial and charge.days is some(span) { return span.text() }
  if change.event == :moved {
    return if pair.after.is_empty() { "moved away" } else { "moved here" }
  }

  if pair.before.first() is some(was) and was.charge.name != charge.name {
    return "was {was.charge.label}"
  }

  if charge.installment is some(count) { return "{count.number} of {count.out_of}" }
  if charge.kind == :one_time { "one-time" } else { "" }
}
