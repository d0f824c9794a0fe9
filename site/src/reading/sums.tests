// Prints a family's bill with its sums in each of the places that they may be, and reads it back.
import ../bill { Bill }
import ../forecast { likely_total }
import ../helpers { on }
import ../money { dollars }
import ./both { Pasted, read_bills }

// Last month's bill is the same, so that any sum that's counted is forecast too.
fn read(text: Str) -> Bill {
  read_bills(Pasted { text }, Pasted { text }, on(5, 1)).later.bill
}

// There are few prices, so that a charge often equals a sum by chance.
table Product | text: Str         | price: Int {
  plan        | "Unlimited Start" | 4500
  odd_plan    | "Experience More" | 4500
  add_on      | "Mobile Protect"  | 1700
  odd_add_on  | "Family Locator"  | 1700
  odd_bundle  | "Zing"            | 6200
  discount    | "Loyalty promo"   | -1700
  tax         | "Taxes and fees"  | 300
}

data Phone { first: Product, second: Product?, third: Product? }

fn Phone.products(self) -> List<Product> { [some(@first), @second, @third].filter_map(it => it) }

type Place = nowhere | top | above_number | below_number | below_charges | bottom
type End = top | bottom

data Layout { phone_sums: Place, whole_sum: End?, names_owners: Bool, has_bare_total: Bool }

const names: List<Text> = ["Dana Reyes", "Sam Reyes", "Zoe Reyes", "Theo Reyes"]

fn printed(phones: [Phone], layout: Layout) -> Text {
  sums = phones.map(phone => phone.products().sum(it => it.price))
  sum_lines = List.filled_by(phones.size, at => "{names[at]} {dollars(sums[at])}")
  total = dollars(sums.sum())
  var lines = List<Text>()
  if layout.whole_sum == End.top { lines.push("Wireless {total}") }
  if layout.phone_sums == :top { lines.extend(sum_lines) }
  for at, phone in phones {
    if layout.phone_sums == :above_number { lines.push(sum_lines[at]) }
    lines.push("{if layout.names_owners { names[at] } else { "Pixel" }} 555-010-000{at}")
    if layout.phone_sums == :below_number { lines.push(sum_lines[at]) }
    lines.append(phone.products().map(it => "{it.text} {dollars(it.price)}"))
    if layout.phone_sums == :below_charges { lines.push(sum_lines[at]) }
  }

  if layout.phone_sums == :bottom { lines.extend(sum_lines) }
  if layout.whole_sum == End.bottom { lines.push("Wireless {total}") }
  lines.push("{if layout.has_bare_total { "Total" } else { "Total due" }} {total}")
  lines.join("\n")
}

test "wherever a bill repeats its sums, it has the charges and the forecast that it would without" (
  first: Phone,
  others: List<Phone>,
  layout: Layout,
) {
  set_time_limit(120s)
  phones = [first] + others[..min(others.size, names.size - 1)]
  plain = read(printed(phones, Layout { ..layout, phone_sums: :nowhere, whole_sum: none }))
  found = read(printed(phones, layout))
  expect found.unitemized() == 0 and likely_total(found) == likely_total(plain)
  expect found.charges.map(it => (it.phone, it.amount)).sorted()
    == plain.charges.map(it => (it.phone, it.amount)).sorted()
}

// Any of these may be taken for a sum, if the lines around it happen to add up.
table Lookalike | text: Str {
  unfamiliar    | "Family Locator"
  familiar      | "Unlimited Start"
  section       | "Taxes and fees"
  other_section | "Discounts"
  numbered      | "555-010-0001 Unlimited Plus"
  odd_numbered  | "555-010-0002 Experience More"
}

type Small = Int where -2 <= it <= 4
data Written { lookalike: Lookalike, price: Small, is_above_a_number: Bool }

test "a bill whose lines add up to its total loses none of them" (lines: List<Written>) {
  set_time_limit(120s)
  var text = "Total due {dollars(lines.sum(it => it.price))}\n"
  for line in lines {
    text.add("{line.lookalike.text} {dollars(line.price)}\n")
    if line.is_above_a_number { text.add("555-010-0003\n") }
  }

  expect read(text).charges.map(it => it.amount).filter(it => it != 0)
    == lines.map(it => it.price).filter(it => it != 0)
}
