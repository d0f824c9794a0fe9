import ./test_helpers/charges { charge }

fn billed(phone: Str, amount: Int) -> Charge { charge(:add_on, "cloud", amount, phone: phone) }

// Each phone, with its part of last month's bill and of this month's.
fn figures(earlier: [Charge], later: [Charge]) -> List<Text> {
  shares_of(earlier, later).map(it => "{it.phone} {it.before} {it.after}")
}

test "odd cents stay with the lowest numbers when a bill lists its phones in a new order" {
  earlier = [billed("", 1001), billed("1", 100), billed("2", 100), billed("3", 100)]
  expect figures(earlier, earlier.reversed()) == ["3 433 433", "2 434 434", "1 434 434"]
}

test "a fee that's refunded gives each person back just what they paid" {
  phones: List<Charge> = [billed("1", 0), billed("2", 0), billed("3", 0)]
  expect figures(phones + [billed("", 1000)], phones + [billed("", -1000)])
    == ["2 333 -333", "3 333 -333", "1 334 -334"]
}

test "ties go in the order of this month's bill, and then last month's" {
  earlier = [billed("4", 500), billed("1", 600), billed("3", 500), billed("2", 600)]
  expect figures(earlier, [billed("2", 100), billed("1", 100)])
    == ["2 600 100", "1 600 100", "4 500 0", "3 500 0"]
}

test "a bill with no phone isn't shared among the other bill's" {
  (earlier, later) = ([billed("", 900)], [billed("", 900), billed("1", 10), billed("2", 20)])
  expect figures(earlier, later) == ["2 0 470", "1 0 460"]
  expect unshared(earlier) == 900 and unshared(later) == 0
  expect figures([], []) == [] and unshared([]) == 0
}

test "the largest figures are split to the cent" {
  most = 999_999_999
  expect figures(
    [],
    [billed("", most), billed("", most), billed("", 1), billed("2", most), billed("1", -most)],
  ) == ["2 0 1999999998", "1 0 1"]
}

// Zero stands for the account. The amounts are small, so that ties and odd cents are common.
data Drawn { owner: Owner, amount: Small }
type Owner = Int where 0 <= it <= 5
type Small = Int where -20 <= it <= 20

fn charges_from(lines: [Drawn]) -> List<Charge> {
  lines.map(it => billed(if it.owner == 0 { "" } else { "{it.owner}" }, it.amount))
}

// Deals the account's charges round the phones, a cent at a time.
fn slow_part(lines: [Drawn], owner: Int) -> Int {
  sharers = [1, 2, 3, 4, 5].filter(number => lines.any(it => it.owner == number))
  if not sharers.has(owner) { return 0 }

  account = lines.filter(it => it.owner == 0).sum(it => it.amount)
  var part = lines.filter(it => it.owner == owner).sum(it => it.amount)
  for cent in 0..account.abs() {
    if sharers[cent % sharers.size] == owner {
      part += if account < 0 { -1 } else { 1 }
    }
  }

  part
}

test "the shares and their order are those of a slow model" (
  earlier: List<Drawn>,
  later: List<Drawn>,
) {
  var waiting = List<Int>(), expected = List<Text>()
  for line in later + earlier {
    if line.owner != 0 and not waiting.has(line.owner) { waiting.push(line.owner) }
  }

  while not waiting.is_empty() {
    rises = waiting.map(it => slow_part(later, it) - slow_part(earlier, it))
    owner = waiting.remove(rises.find_where(it => it == rises.max()) else panic("no largest"))
    expected.push("{owner} {slow_part(earlier, owner)} {slow_part(later, owner)}")
  }

  expect figures(charges_from(earlier), charges_from(later)) == expected
}
