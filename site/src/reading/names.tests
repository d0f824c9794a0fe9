import ../test_helpers/carriers { written }
import ../test_helpers/charges { on, span }
import ../test_helpers/lines { start, upgrade }
import ../test_helpers/readings { doubled, events, forecast, read_danas }

test "a credit is for its plan, though it counts its days or says more" {
  for credit in ["Unlimited Start (18 days)", "Unlimited Start, unused portion"] {
    reading = read_danas(start, "{credit} Nov 20 - Dec 7 -$27.00\n{upgrade}")
    expect doubled(reading) == [] and events(reading) == ["plan_changed 3200"]
  }
}

test "a credit for a plan that has a discount's words is no discount" {
  reading = read_danas(
    "Magenta Military $31",
    "Magenta Military $31\nMagenta Military Dec 20 - Jan 7 -$19\nGo5G Military Dec 20 - Jan 7 $38",
  )
  expect doubled(reading) == [] and forecast(reading) == 6200
}

test "a charge that names its month or counts its days is the same charge a month later" {
  for (was, now) in [("(30 days)", "(31 days)"), ("for November", "for December")] {
    reading = read_danas(
      "Unlimited Start {was} $45\nCloud {was} $3",
      "Unlimited Start {now} $45\nCloud {now} $4",
    )
    expect events(reading) == ["repriced 100"] and forecast(reading) == 4900
  }
}

table Family  | text: Str {
  plain       | "Unlimited"
  numbered    | "Unlimited 55"
  military    | "Unlimited Military"
  student     | "Student plan"
  with_a_deal | "Unlimited Bundle"
}

// What a carrier may add to a name, for a month or for part of one.
table Note | last_month: Str | this_month: Str | part: Str {
  nothing  | ""              | ""              | ""
  days     | "(30 days)"     | "(31 days)"     | "(DAYS days)"
  fraction | "30/30 days"    | "31/31 days"    | "DAYS of 31 days"
  month    | "for November"  | "for December"  | "for December"
  dated    | "- Nov 2026"    | "- Dec 2026"    | "- Dec 2026"
}

table Remark | text: Str {
  nothing    | ""
  portion    | "unused portion"
  ended      | "service terminated early"
}

type Days = Int where 1 <= it <= 27

test "however its lines are worded, a plan change is doubled only if it has no credit" (
  family: Family,
  note: Note,
  remark: Remark,
  days: Days,
  is_credited: Bool,
) {
  (was, now, rest) =
    ("{family.text} Start", "{family.text} Plus", span(on(12, 31) + 8 - days, on(12, 31) + 7))
  part = "{note.part.replace("DAYS", "{days}")}, {written(rest)}"
  credit = if is_credited { "{was} {remark.text} {part} -${days}" } else { "" }
  reading = read_danas(
    "{was} {note.last_month} $31",
    "{was} {note.this_month} $31\n{credit}\n{now} {part} ${days * 2}",
  )
  expect doubled(reading) == if is_credited { [] } else { [rest.text()] }
  expect forecast(reading) == 6200
  expect events(reading) == ["plan_changed {days * if is_credited { 100 } else { 200 }}"]
}

test "a credit that says more than its plan's name doesn't end that plan by itself" {
  expect forecast(
    read_danas(start, "Unlimited Start $45\nUnlimited Start outage Jan 5 - Jan 7 -$4.35")
  ) == 4500
}

test "a plan's first days aren't a second plan for saying when it took effect" {
  reading = read_danas(start, "Unlimited Plus effective Nov 20 $39\nUnlimited Plus $65")
  expect forecast(reading) == 6500 and events(reading) == ["plan_changed 5900"]
}

test "a discount for a plan's partial month is still a discount" {
  reading = read_danas(start, "{upgrade}\nUnlimited Start discount Nov 20 - Dec 7 -$27")
  expect doubled(reading) == ["Nov 20 – Dec 7"]
}

test "a new discount that has its plan's name doesn't end that plan" {
  reading = read_danas("Student plan $31", "Student plan $31\nStudent credit Dec 20 - Jan 7 -$1.90")
  expect forecast(reading) == 3100 - 310
}
