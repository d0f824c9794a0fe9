import ./bill { Bill, Kind, sum_of }
import ./comparison { compare }
import ./forecast { likely_total }
import ./marks { Mark, parts_of }
import ./people { People }
import ./questions { Question, questions }
import ./test_helpers/charges { charge, on, span }
import ./test_helpers/lines { start }
import ./test_helpers/readings { read_danas }

fn raised(earlier: Bill, later: Bill) -> List<Question> {
  comparison = compare(earlier, later)
  marks = Map.of(parts_of(comparison), part => (part.id, Mark.questionable))
  questions(comparison, marks, People {})
}

fn on_both_bills(all: [Question]) -> List<Question> {
  all.filter(question => question.words.contains("was on both bills"))
}

// With so few of each, lines are often on both bills.
table Sort | kind: Kind {
  fee      | :one_time
  balance  | :balance
  add_on   | :add_on
}

type Dollars = Int where -1 <= it <= 2
data Drawn { is_leos: Bool, is_late_fee: Bool, sort: Sort, dollars: Dollars }

fn Drawn.phone(self) -> Text {
  if @is_leos { "2" } else { "1" }
}

fn bill_with(lines: [Drawn], month: Int) -> Bill {
  charges = lines.map(it => {
    name = if it.is_late_fee { "late" } else { "setup" }
    charge(it.sort.kind, name, it.dollars * 100, phone: it.phone())
  })

  Bill { charges, total: sum_of(charges), month: span(on(month, 8), on(month + 1, 7)) }
}

test "each fee that was charged again can be raised for this month's amount, and isn't forecast" (
  before: List<Drawn>,
  after: List<Drawn>,
) {
  (earlier, later) = (bill_with(before, 2), bill_with(after, 3))
  var expected = List<(Text, Int)>()
  for line in Set.of(after.filter(it => it.sort == :fee and it.dollars > 0)) {
    times = min(before.count(it => it == line), after.count(it => it == line))
    if times > 0 { expected.push((line.phone(), times * line.dollars * 100)) }
  }

  all = raised(earlier, later)
  again = on_both_bills(all)
  expect again.map(it => (it.phone, it.amount)).sorted() == expected.sorted()
  expect again.all(it => it.monthly == 0) and Set.of(all.map(it => it.id)).size == all.size
  expect likely_total(later)
    == after.sum(it => if it.sort == :add_on { max(0, it.dollars) * 100 } else { 0 })
}

fn stakes_of(earlier: Str, later: Str) -> List<Text> {
  reading = read_danas("{start}\n{earlier}", "{start}\n{later}")
  raised(reading.earlier.bill, reading.later.bill).map(it => "{it.title} {it.amount}")
}

test "it needn't be called one-time in the same way on each bill" {
  (repair, trip) = ("Screen repair $99", "One-time charges\nInternational plan")
  expect stakes_of(repair, "One-time charges\n{repair}") == ["Screen repair is on both bills 9900"]
  expect stakes_of("{trip} Nov 12 - Nov 15 $40", "{trip} Dec 12 - Dec 15 $40")
    == ["International plan is on both bills 4000"]
}

test "a further copy has a card of its own, so no dollar is asked for twice" {
  fee = "Activation fee $35\n"
  expect stakes_of(fee, fee.repeat(2))
    == ["Activation fee 3500", "Activation fee is on both bills 3500"]
}

test "a balance, a payment or a credit that's on both bills has no card" {
  for lines in [
    "Past due $20",
    "Previous balance $45\nPayment received -$20",
    "Courtesy credit -$5",
  ] {
    expect stakes_of(lines, lines) == []
  }
}

test "a mark doesn't outlast a change to the amount at stake" {
  ids = ["Late fee $7", "Late fee $8", "Late fee $7\nLate fee $7"].map(fees => {
    reading = read_danas(fees, fees)
    raised(reading.earlier.bill, reading.later.bill).map(it => it.id)
  })

  expect ids.all(it => it.size == 1) and Set.of(ids).size == 3
}
