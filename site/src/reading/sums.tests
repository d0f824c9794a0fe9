// Prints a family's bill with its sums in each of the places that they may be, and reads it back.
import ../bill { Bill, Kind }
import ../forecast { likely_total }
import ../money { dollars }
import ../test_helpers/charges { on }
import ../test_helpers/lines { dana }
import ../test_helpers/readings { read_texts }
import ./both { Pasted, read_bills }

// Last month's bill is the same, so that any sum that's counted is forecast too.
fn read(text: Str) -> Bill { read_texts(text, text).later.bill }

table Product | text: Str         | price: Int {
  plan        | "Unlimited Start" | 4500
  odd_plan    | "Experience More" | 4500
  add_on      | "Mobile Protect"  | 1700
  odd_add_on  | "Family Locator"  | 999
  discount    | "Loyalty promo"   | -500
  tax         | "Taxes and fees"  | 312
}

// Phones often cost the same, and a plan with no extras equals its phone's sum.
data Phone { has_odd_plan: Bool, extras: Set<Product> }

fn Phone.products(self) -> List<Product> {
  plan: Product = if @has_odd_plan { :odd_plan } else { :plan }
  [plan] + Product.all.filter(it => it is not :plan | :odd_plan and @extras.has(it))
}

type Place = nowhere | top | above_number | below_number | below_charges | bottom
type End = top | bottom

data Layout { phone_sums: Place, whole_sum: End?, names_owners: Bool, has_bare_total: Bool }

const names: List<Text> = ["Dana Reyes", "Sam Reyes", "Zoe Reyes", "Theo Reyes"]

fn printed(phones: [Phone], layout: Layout) -> Text {
  sums = phones.map(phone => phone.products().sum(it => it.price))
  sum_lines = List.filled_by(phones.size, at => "{names[at]} {dollars(sums[at])}")
  total = dollars(sums.sum())
  var lines = List<Text>()
  if layout.whole_sum == End.top { lines.push("Wireless {total}") }
  if layout.phone_sums == :top { lines.extend(sum_lines) }
  for at, phone in phones {
    if layout.phone_sums == :above_number { lines.push(sum_lines[at]) }
    lines.push("{if layout.names_owners { names[at] } else { "Pixel" }} 555-010-000{at}")
    if layout.phone_sums == :below_number { lines.push(sum_lines[at]) }
    lines.append(phone.products().map(it => "{it.text} {dollars(it.price)}"))
    if layout.phone_sums == :below_charges { lines.push(sum_lines[at]) }
  }

  if layout.phone_sums == :bottom { lines.extend(sum_lines) }
  if layout.whole_sum == End.bottom { lines.push("Wireless {total}") }
  lines.push("{if layout.has_bare_total { "Total" } else { "Total due" }} {total}")
  lines.join("\n")
}

test "wherever a bill repeats its sums, it has the charges and the forecast that it would without" (
  first: Phone,
  others: List<Phone>,
  layout: Layout,
) {
  set_time_limit(120s)
  phones = [first] + others[..min(others.size, names.size - 1)]
  plain = read(printed(phones, Layout { ..layout, phone_sums: :nowhere, whole_sum: none }))
  found = read(printed(phones, layout))
  expect found.unitemized() == 0 and likely_total(found) == likely_total(plain)
  expect found.charges.map(it => it.amount).sorted() == plain.charges.map(it => it.amount).sorted()

  // With no owners' names, an unfamiliar plan can't always be told from a sum of the same amount.
  has_lookalikes = phones.any(it => it.has_odd_plan) and phones.any(it => it.products().size == 1)
  if layout.names_owners or not has_lookalikes { expect found.charges == plain.charges }
}

// Any of these may be taken for a sum, if the lines around it happen to add up.
table Lookalike | text: Str {
  unfamiliar    | "Family Locator"
  familiar      | "Unlimited Start"
  section       | "Taxes and fees"
  other_section | "Discounts"
  numbered      | "555-010-0001 Unlimited Plus"
  odd_numbered  | "555-010-0002 Experience More"
}

type Small = Int where -2 <= it <= 4
data Written { lookalike: Lookalike, price: Small, is_above_a_number: Bool }

test "a bill whose lines add up to its total loses none of them" (lines: List<Written>) {
  set_time_limit(120s)
  var text = "Total due {dollars(lines.sum(it => it.price))}\n"
  for line in lines {
    text.add("{line.lookalike.text} {dollars(line.price)}\n")
    if line.is_above_a_number { text.add("555-010-0003\n") }
  }

  bill = read(text)
  expect bill.unitemized() == 0

  // The total can't show that two headings which cancel out are charges.
  if lines.all(it => it.price >= 0) {
    expect bill.charges.count(it => it.amount > 0) == lines.count(it => it.price > 0)
  }
}

test "a charge and a credit that cancel out aren't taken for a first page's summary" {
  expect read("Unlimited $45\nTaxes $5\nDiscounts -$5\nTotal due $45").charges.size == 3
}

const danas_lines = "{dana}\nUnlimited Start $45\nMobile Protect $17"
const sams_lines = "Sam 555-010-1111\nUnlimited Plus $65\nState tax $3"

// The labels of the lines that aren't charges, apart from the total.
fn left_out(text: Str, corrections: List<(Text, Kind)> = []) -> List<Text> {
  guessed = read_texts("", text).later.lines
  var pasted = Pasted { text }
  for (label, kind) in corrections {
    for line in guessed.filter(it => it.charge.label == label) {
      pasted.corrections[line.key] = kind
    }
  }

  read_bills(Pasted {}, pasted, on(5, 1)).later.lines
    .filter(line => line.charge.kind == :not_a_charge and line.charge.label != "Total due")
    .map(line => line.charge.label)
}

test "a line stays unless it's unfamiliar, it repeats a sum and the rest then match the total" {
  expect left_out("Zing $62\n{danas_lines}\n{sams_lines}\nTotal due $130") == ["Zing"]
  expect left_out("Cloud $62\n{danas_lines}\n{sams_lines}\nTotal due $130") == []
  expect left_out("Zing $61\n{danas_lines}\n{sams_lines}\nTotal due $130") == []
  expect left_out("Zing $62\n{danas_lines}\n{sams_lines}\nTotal due $130.01") == []
  expect left_out("Zing $62\n{danas_lines}\n{sams_lines}") == []
}

test "a charge that equals a sum is kept when the real sums go" {
  expect left_out("Zing $62\nDana $62\nSam $68\n{danas_lines}\n{sams_lines}\nTotal due $192")
    == ["Dana", "Sam"]
  expect left_out("Zing $62\nOther half $68\n{danas_lines}\n{sams_lines}\nTotal due $192")
    == ["Other half"]
}

test "a sum may be given twice, be nothing, or leave out an unpaid balance" {
  expect left_out("{danas_lines}\n{sams_lines}\nSam $68\nDana $62\nSam $68\nTotal due $130").size
    == 3
  expect left_out("Dana $62\nLeo $0\n{danas_lines}\nLeo 555-010-2222\nUnlimited $0\nTotal due $62")
    == ["Dana", "Leo"]
  expect left_out("Past due $30\nWireless $62\n{danas_lines}\nTotal due $92") == ["Wireless"]
}

test "the sums are found though a charge has passed for a heading" {
  phones = "{dana}\nUnlimited $50\nTaxes $3\nSam 555-010-1111\nCloud $3\nUnlimited $45"
  expect left_out("Dana $53\nSam $48\n{phones}\nTotal due $101") == ["Dana", "Sam"]
}

test "two phones' equal totals aren't taken for the bill's" {
  phones = "555-010-1111\nZing $40\nTotal $40\n555-010-2222\nZing $40\nTotal $40"
  expect read(phones).total == 8000
}

test "whether the charges match is judged with the family's corrections" {
  text = "Zing $62\nRewards $62\n{danas_lines}\n{sams_lines}\nTotal due $192"
  for label in ["Zing", "Rewards"] {
    expect left_out(text, corrections: [(label, Kind.not_a_charge)]) == [label]
  }

  junk = "Rewards $9\nDana $62\n{danas_lines}\nTotal due $62"
  expect left_out(junk) == []
  expect left_out(junk, corrections: [("Rewards", Kind.not_a_charge)]) == ["Rewards", "Dana"]
}

test "last month's sum doesn't make this month's a monthly charge" {
  (earlier, later) =
    ("Dana $62\n{danas_lines}\nTotal due $62", "Dana $62\n{danas_lines}\nTotal due $70")
  reading = read_texts(earlier, later)
  expect likely_total(reading.later.bill) == 6200
}

test "a named sum doesn't stand in for a phone that's missing from the text" {
  expect left_out("Dana $62\nSam $68\n{danas_lines}\n{sams_lines}\nTotal due $192") == []
}

test "equal charges on one phone don't hide the sums below them" {
  phones =
    "555-010-0000\nState tax $3\n555-010-0001\nZing $17\nZing $17\n555-010-0002\nZing $17\nZing $17"
  expect left_out("{phones}\nDana $3\nSam $34\nZoe $34\nTotal due $71") == ["Dana", "Sam", "Zoe"]
}

test "a plan that equals one phone's sum isn't taken from all the phones that have it" {
  phones = [
    ("Dana $40", "Promo -$5"), ("Sam $45", ""), ("Zoe $54", "Zap $9"), ("Theo $54", "Zap $9"),
  ]
  lines = List.filled_by(4, at => "Pixel 555-010-000{at}\n{phones[at].0}\nZing $45\n{phones[at].1}")
  expect left_out("{lines.join("\n")}\nTotal due $193").size == 4
}

test "a correction that spoils the match doesn't turn the sums back into charges" {
  text = "Dana $62\nSam $68\n{danas_lines}\n{sams_lines}\nTotal due $130"
  expect left_out(text, corrections: [("State tax", Kind.not_a_charge)])
    == ["Dana", "Sam", "State tax"]
}
