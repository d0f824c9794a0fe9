import ../shares { has_several_phones, shares_of }
import ../test_helpers/lines { dana, december, november, start, upgrade }
import ../test_helpers/readings { doubled, read_danas, read_texts, warnings }
import ./both { Reading }

test "a number on some other line doesn't take a phone's plan away from it" {
  for line in [
    "Directory assistance 212-555-1212 $2.00",
    "Device payment 1 of 36, agreement 1234567890 $20.00",
    "Pixel 1 of 36 $20.00\nLoan 1234567890",
  ] {
    expect doubled(read_danas(start, "{line}\n{upgrade}")) == ["Nov 20 – Dec 7"]
  }
}

test "a plan change isn't passed over in silence because its phone is written differently" {
  for later in [
    "Dana xxx-xxx-4417\n{upgrade}",
    upgrade,
    "{dana}\nUnlimited Plus $65\nAccount charges\nUnlimited Plus Nov 20 - Dec 7 $39",
  ] {
    reading = read_texts("{november}\n{dana}\n{start}", "{december}\n{later}")
    expect warnings(reading).size == 1
  }
}

table Title | text: Str {
  nothing   | ""
  number    | dana
  masked    | "Dana ***-***-4417"
  numbered  | "Line 1"
  owned     | "Dana's phone"
}

table Interruption | text: Str {
  nothing          | ""
  callee           | "Long distance 416-555-0199 $2"
  agreement        | "Agreement 1234567890"
  ticket           | "Ticket 1234567890"
  another_phone    | "Cloud storage 555-010-2222 $3"
  account          | "Account charges"
}

test "wherever a plan's lines seem to be, its doubled days are found or else warned of" (
  was: Title,
  now: Title,
  interruption: Interruption,
  is_whole_month_first: Bool,
  is_after_one_line: Bool,
) {
  var lines: List<Text> = upgrade.lines().map(line => Text(line))
  if is_whole_month_first { lines.reverse() }
  lines.insert(if is_after_one_line { 1 } else { 0 }, interruption.text)
  reading =
    read_texts("{november}\n{was.text}\n{start}", "{december}\n{now.text}\n{lines.join("\n")}")
  expect doubled(reading) == ["Nov 20 – Dec 7"]
    or warnings(reading).any(it => it.contains("Nov 20 – Dec 7") and it.contains("checked"))
}

test "a phone that's added beside the others, or beside the account's plan, brings no warning" {
  leo = "Leo 555-010-2222\n{upgrade}"
  expect warnings(read_danas(start, "{start}\n{leo}")) == []
  expect warnings(read_texts("{november}\nFamily plan $90", "{december}\nFamily plan $90\n{leo}"))
    == []
}

test "a plan that's on a line with its phone's number still takes the lines below it" {
  reading = read_danas(start, "{start}\nLeo 555-010-2222 Unlimited Plus $65\nState tax $4")
  expect reading.later.bill.charges.last()?.phone == "(555) 010-2222"
}

// Each phone's last four digits, and what it pays this month.
fn payers(reading: Reading) -> List<Text> {
  shares = shares_of(reading.earlier.bill.charges, reading.later.bill.charges)
  shares.map(it => "{it.phone[10..]} {it.after}")
}

test "a callee's or a loan's number is no person, and takes no share of the account's charges" {
  line = each(
    "Directory assistance 212-555-1212 $20.00",
    "Long distance 416-555-0199 $20.00",
    "Roaming 555-222-3333 $20.00",
    "Device payment 1 of 36, agreement 1234567890 $20.00",
  )
  (danas, leos) = ("{dana}\n{start}", "Leo 555-010-2222\n{start}")
  later =
    "{december}\nFamily plan $90\n{danas}\n{line}\nState tax $1\n{leos}\n{line}\nTotal due $221"
  expect payers(read_texts("{november}\n{danas}\n{leos}", later)) == ["4417 11100", "2222 11000"]

  alone = read_danas(start, "{start}\n{line}")
  expect not has_several_phones(alone.earlier.bill.charges + alone.later.bill.charges)
}

test "a line with the number of one of the family's phones is that phone's, wherever it's listed" {
  (cloud, leo) = ("Cloud storage 555-010-2222 $3", "Leo 555-010-2222")
  expect payers(read_danas(start, "{start}\n{cloud}\n{leo}")) == ["2222 300", "4417 4500"]
  expect payers(read_danas("{start}\n{leo}\n{start}", "{start}\n{cloud}"))
    == ["4417 4500", "2222 300"]
}
