import ../test_helpers/charges { on, span }
import ../test_helpers/readings { doubled, forecast, read_texts }

fn later_kinds(earlier: Str, later: Str) -> List<Text> {
  read_texts(earlier, later).later.bill.charges.map(charge => charge.kind.name)
}

// One plan change, as different carriers would print it. Each has the earlier bill, the later one
// without its credit, and the credit.
const plan_changes: List<(Text, Text, Text)> = [
  (
    "Unlimited Start Feb 8 - Mar 7 $70",
    "Unlimited Plus Feb 20 - Mar 7 $51.43\nUnlimited Plus Mar 8 - Apr 7 $90",
    "Unlimited Start Feb 20 - Mar 7 -$40",
  ),
  (
    "Bill period Jan 8 - Feb 7\nUnlimited Start $70",
    "Bill period Feb 8 - Mar 7\nUnlimited Plus 2/20-3/7 $51.43\nUnlimited Plus $90",
    "Credit for unused days 2/20-3/7 -$40",
  ),
  (
    "5G Unlimited Start $70",
    "Unlimited Plus $90\nOne-time charges\nUnlimited Plus Feb 20 - Mar 7 $51.43",
    "Unlimited Start credit -$40",
  ),
  (
    "Period Feb 8 - Mar 7\nUnlimited Start $70",
    "Period Mar 8 - Apr 7\nUnlimited Plus, prorated from Feb 20 $51.43\nUnlimited Plus $90",
    "Unlimited Start, prorated from Feb 20 -$40",
  ),
  (
    "Flex Basic Feb 8 - Mar 7 $70",
    "Flex Max Feb 20 - Mar 7 $51.43\nFlex Max Mar 8 - Apr 7 $90",
    "Flex Basic Feb 20 - Mar 7 -$40",
  ),
]

test "however a plan change is printed, a missing credit is found and a given one is accepted" {
  for (earlier, later, credit) in plan_changes {
    expect doubled(read_texts(earlier, later)) == ["Feb 20 – Mar 7"]
    expect doubled(read_texts(earlier, "{later}\n{credit}")) == []
    expect forecast(read_texts(earlier, "{later}\n{credit}")) == 9000
  }
}

test "a plan change that's billed afterward needs no credit" {
  later = "Unlimited Start Mar 8 - Mar 19 $27.10\nUnlimited Plus Mar 20 - Apr 7 $57.00"
  expect doubled(read_texts("Unlimited Start $70", later)) == []
  expect forecast(read_texts("Unlimited Start $70", later)) == 9300
}

test "two undated plans on one phone overlap for the whole month" {
  later = "Period Mar 8 - Apr 7\nUnlimited Start $70\nUnlimited Plus $90"
  expect doubled(read_texts("Unlimited Start $70", later)) == ["Mar 8 – Apr 7"]
  expect doubled(read_texts("Unlimited Start $70", "{later}\nUnlimited Start refund -$70")) == []
}

test "bills with no dates are taken for consecutive months" {
  reading = read_texts("Unlimited $70", "Unlimited $70")
  expect reading.later.bill.is_month_assumed
    and reading.earlier.bill.month.last + 1 == reading.later.bill.month.first
}

test "bills with no year stay in order over New Year" {
  reading = read_texts(
    "Period Dec 8 - Jan 7\nUnlimited $70",
    "Period Jan 8 - Feb 7\nUnlimited $70",
    today: on(5, 1),
  )
  expect reading.earlier.bill.month == span(on(1, 7) - 30, on(1, 7))
  expect reading.later.bill.month == span(on(1, 8), on(2, 7))
}

test "an unknown charge is monthly only if something says so" {
  expect later_kinds("Unlimited $70", "Unlimited $70\nZing $4") == ["plan", "unclear"]
  expect later_kinds("Zing $4\nZap -$1", "Zing $4\nZap -$1") == ["add_on", "discount"]
  expect later_kinds("Unlimited $70", "Monthly charges\nZing $4") == ["add_on"]
  expect later_kinds("Unlimited $70", "Unlimited $70\nCruise Apr 12 - Apr 15 $40")
    == ["plan", "unclear"]
}

test "a correction follows its line, and leaves an identical one alone" {
  key = read_texts("", "Zing $4\nZing $4").later.lines[1].key
  later = Pasted {
    text: "Unlimited $70\nZing $4\nZing $4",
    corrections: Map.of([key], it => (it, Kind.add_on)),
  }

  reading = read_bills(Pasted {}, later, on(5, 1))
  expect reading.later.bill.charges.map(charge => charge.kind) == [:plan, :unclear, :add_on]
  expect forecast(reading) == 7400
}

test "a credit that's named for a charge is a discount if it comes every month" {
  bill = "Netflix $15\nNetflix credit -$15\nUnlimited $70\nUnlimited plan credit -$10"
  expect later_kinds(bill, bill) == ["add_on", "discount", "plan", "discount"]
  expect later_kinds("Netflix $15", "Netflix $15\nNetflix credit -$15") == ["add_on", "unclear"]
}

test "a one-time fee with a plan's name doesn't hide the phone's real plan" {
  expect later_kinds("", "Zing Feb 8 - Mar 7 $25\nUnlimited Plus one-time fee $10")
    == ["plan", "one_time"]
}

test "days are still checked when all of a phone's plans fall under a one-time heading" {
  later = "Period Feb 8 - Mar 7\nOne-time charges\nUnlimited Plus Feb 20 - Mar 7 $51.43\n"
    + "Unlimited Plus Mar 8 - Apr 7 $90"
  expect doubled(read_texts("Period Jan 8 - Feb 7\nUnlimited Start $70", later))
    == ["Feb 20 – Mar 7"]
}

test "a few days of something unfamiliar are one-time if the bill says so" {
  later = "Period Mar 8 - Apr 7\nUnlimited $70\nOne-time charges\nCruise Mar 12 - Mar 15 $40"
  expect later_kinds("Unlimited $70", later) == ["plan", "one_time"]
}
