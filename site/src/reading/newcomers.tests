import ../money { dollars }
import ../test_helpers/charges { on }
import ../test_helpers/lines { dana, start }
import ../test_helpers/readings { Periods, extras, forecast, read_extras }
import ./both { Pasted, read_bills }

table Look  | text: Str        | sign: Int {
  insurance | "Insurance"      | 1
  cloud     | "Cloud storage"  | 1
  device    | "Device payment" | 1
  lease     | "Lease"          | 1
  promo     | "Promo"          | -1
  trade_in  | "Trade-in"       | -1
}

table Tail   | text: Str {
  bare       | ""
  claim_made | "claim"
  buyout     | "buyout"
  adjustment | "adjustment"
  dated      | "Mar 12"
}

type Price = Int where 1 <= it <= 50_000
data Extra { look: Look, tail: Tail, price: Price, is_on_another_phone: Bool }

fn Extra.amount(self) -> Int { @look.sign * @price }

fn Extra.label(self) -> Text { "{@look.text} {@tail.text}" }

test "whatever their words, new lines with no sign of repeating are left for the family to count" (
  added: List<Extra>,
) {
  set_time_limit(120s)
  lines = added.map(extra => {
    phone = if extra.is_on_another_phone { "Leo 555-010-2222" } else { dana }
    "{phone}\n{extra.label()} {dollars(extra.amount())}"
  })

  reading = read_extras("", lines.join("\n"))
  expect forecast(reading) == 4500
  expect reading.later.bill.charges.count(it => it.kind == :unclear) == added.size
}

test "any one sign that a new line repeats puts it in the forecast" (extra: Extra) {
  set_time_limit(120s)
  (label, amount) = (extra.label(), dollars(extra.amount()))
  for (earlier, later) in [
    ("", "{label} Mar 8 - Apr 7 {amount}"),
    ("", "{label} Feb 20 - Mar 7 {dollars(extra.look.sign)}\n{label} {amount}"),
    ("", "{label} (1 of 24) {amount}"),
    ("", "{label} ends Dec 7 {amount}"),
    ("", "Monthly {label} {amount}"),
    ("", "{label} {amount}/mo"),
    ("", "{label}\n{amount} /month"),
    ("", "{label} {amount} per month"),
    ("", "Monthly charges\n{label} {amount}"),
    ("{label} {dollars(extra.look.sign)}", "{label} {amount}"),
    ("Leo 555-010-2222\n{label} {amount}", "{label} {amount}"),
    ("Gold {label} {amount}", "Gold {label} II {amount}"),
  ] {
    expect extras(earlier, later) == extra.amount()
  }
}

test "a partial month counts only if it goes on" {
  expect extras("", "Cloud Mar 20 - Apr 7 $3.80") == 620
  expect extras("", "Cloud, prorated from Mar 20 $3.80") == 620
  for over in ["Cloud Mar 12 - Mar 15 $4", "Cloud Mar 8 - Apr 5 $4", "Cloud (prorated) $4"] {
    expect read_extras("", over).later.bill.charges[1].kind == :unclear
  }
}

test "a new line is monthly if its namesake on this bill is" {
  expect extras("", "Cloud $6\nLeo 555-010-2222\nCloud Mar 8 - Apr 7 $7") == 1300
}

test "a buyout isn't last month's payment under a new name" {
  payment = "Pixel 9 device payment 14 of 24 $30"
  expect extras(payment, "Pixel 9 device payment buyout $300") == 0
  expect extras(payment, "Pixel 9 Pro device payment $30") == 3000
}

test "taxes and last month's lines are read by their words" {
  expect extras("", "City tax $2") == 200
  expect read_extras("Insurance claim $99", "").earlier.bill.charges[1].kind == :add_on
}

test "a line that the family called one-time last month doesn't vouch for this month's" {
  claim_line = "Insurance claim $99"
  (lines, periods) = ("{dana}\n{start}\n{claim_line}", Periods.to_march)
  var earlier = Pasted { text: "{periods.earlier}\n{lines}" }
  earlier.corrections[read_extras(claim_line, "").earlier.lines[1].key] = :one_time

  expect extras(claim_line, claim_line) == 9900
  expect forecast(read_bills(earlier, Pasted { text: "{periods.later}\n{lines}" }, on(5, 1)))
    == 4500
}
