import random
import ./test_helpers/charges { charge, on, span }

// The old plan costs $2.50 a day, and the change comes with 16 of its 28 days left.
fn old_plan() -> Charge { charge(:plan, "start", 7000, span(on(2, 8), on(3, 7))) }

fn days_left() -> Span { span(on(2, 20), on(3, 7)) }

fn new_plan() -> Charge { charge(:plan, "plus", 5143, days_left()) }

fn found(charges: [Charge]) -> List<Text> {
  overlaps(charges)
    .map(overlap => "{overlap.phone}: {overlap.days.text()}, {overlap.overcharge(charges)}")
}

test "days under two plans are found, and priced at the old plan's rate" {
  expect found([old_plan(), new_plan()]) == ["1: Feb 20 – Mar 7, 4000"]
}

test "a matching credit settles them" {
  expect found([old_plan(), new_plan(), charge(:plan, "start", -4000, days_left())]) == []
}

test "a credit matches from nine tenths of the prorated price" {
  expect found([old_plan(), new_plan(), charge(:plan, "start", -3600, days_left())]) == []
  short = charge(:plan, "start", -3599, days_left())
  expect found([old_plan(), new_plan(), short]) == ["1: Feb 20 – Mar 7, 401"]
}

test "a credit for the middle days leaves a run on each side" {
  credit = charge(:plan, "start", -2500, span(on(2, 22), on(3, 3)))
  expect found([old_plan(), new_plan(), credit])
    == ["1: Feb 20 – Feb 21, 500", "1: Mar 4 – Mar 7, 1000"]
}

test "a credit for another phone, another plan or no days doesn't match" {
  for credit in [
    charge(:plan, "start", -4000, days_left(), phone: "2"),
    charge(:plan, "basic", -4000, days_left()),
    charge(:discount, "start", -4000, days_left()),
    charge(:plan, "start", -4000),
  ] {
    expect found([old_plan(), new_plan(), credit]) == ["1: Feb 20 – Mar 7, 4000"]
  }
}

test "one credit doesn't pay back two copies of a plan" {
  credit = charge(:plan, "start", -4000, days_left())
  expect found([old_plan(), old_plan(), new_plan(), credit]) == ["1: Feb 8 – Mar 7, 7000"]
}

test "a credit for the cheaper of one plan's two prices counts, whichever is listed first" {
  dearer = charge(:plan, "start", 8000, days_left())
  credit = charge(:plan, "start", -4000, days_left())
  expect found([old_plan(), dearer, credit]) == [] and found([dearer, old_plan(), credit]) == []
}

test "plans that meet end to end don't overlap, but one shared day does" {
  expect found([old_plan(), charge(:plan, "plus", 9000, span(on(3, 8), on(4, 7)))]) == []
  expect found([old_plan(), charge(:plan, "plus", 9000, span(on(3, 7), on(4, 6)))])
    == ["1: Mar 7, 250"]
}

test "two phones may each have a plan" {
  expect found([old_plan(), Charge { ..new_plan(), phone: "2" }]) == []
  expect found([]) == []
}

type Small = Int where 0 <= it <= 2
type Offset = Int where 0 <= it <= 6
data Piece { phone: Small, plan: Small, start: Offset, extra_days: Offset, is_credit: Bool }

fn Piece.has(self, day: Day) -> Bool { @start <= day <= @start + @extra_days }

test "it agrees with a tally of each plan's charges and credits, day by day" (pieces: List<Piece>) {
  charges = pieces.map(piece => {
    price = 100 * (piece.extra_days + 1) * if piece.is_credit { -1 } else { 1 }
    during = span(piece.start, piece.start + piece.extra_days)
    charge(:plan, "{piece.plan}", price, during, phone: "{piece.phone}")
  })

  all_found = overlaps(charges)
  for phone in 0..3 {
    for day in 0..14 {
      var tally = [0, 0, 0]
      for piece in pieces.filter(it => it.phone == phone and it.has(day)) {
        tally[piece.plan] += if piece.is_credit { -1 } else { 1 }
      }

      times_listed = all_found.count(it => it.phone == "{phone}" and it.days.has(day))
      expect times_listed == if tally.sum(net => max(0, net)) >= 2 { 1 } else { 0 }
    }
  }
}

test "hundreds of plans on one phone are priced in good time" {
  yearly = charge(:plan, "start", 100, span(on(1, 1), on(12, 31)))
  expect found(List.filled(250, yearly)) == ["1: Jan 1 – Dec 31, 24900"]
}

// A credit for the days that are left, cut into pieces by its amount and by its days.
data Cut { cents: u16, day: Offset, is_by_days: Bool }

fn pieces_of(daily: Int, cuts: [Cut]) -> List<Charge> {
  var pieces: List<Charge> = [charge(:plan, "start", -daily * 16, days_left())]
  for at, cut in cuts.chunks(3).first() else [] {
    whole = pieces.remove(at % pieces.size)
    days = whole.days else panic("every piece has days")
    (rate, length) = (-whole.amount / days.length(), days.length())
    (part, first_days) = (1 + Int(cut.cents) % rate, 1 + cut.day % length)
    halves: [(Int, Int, Int); 2] = if cut.is_by_days {
      [(rate, days.first, first_days), (rate, days.first + first_days, length - first_days)]
    } else {
      [(part, days.first, length), (rate - part, days.first, length)]
    }

    for (price, first, count) in halves.filter(it => it.0 > 0 and it.2 > 0) {
      pieces.push(charge(:plan, "start", -price * count, span(first, first + count - 1)))
    }
  }

  pieces
}

// The old plan's $2.50 a day needs $2.25.
type Daily = Int where 220 <= it <= 230

test "however a credit is split or ordered, the answer is what it would be for the whole" (
  daily: Daily,
  cuts: List<Cut>,
  seed: u32,
) {
  var charges: List<Charge> = [old_plan(), new_plan()] + pieces_of(daily, cuts)
  var order = random.new(seed)
  order.shuffle(edit charges)
  expect found(charges)
    == if daily >= 225 { [] } else { ["1: Feb 20 – Mar 7, {(250 - daily) * 16}"] }
}

type Tenths = Int where 1 <= it <= 20

// Tries every way of giving each credit to one charge. Both are in tenths of a dollar a day.
fn most_canceled(prices: [Int], credits: [Int]) -> Int {
  ways = prices.size.pow(credits.size)
  List
      .filled_by(
        ways,
        way => List
          .filled_by(prices.size, at => {
            given = List
              .filled_by(credits.size, it => it)
              .filter(it => way / prices.size.pow(it) % prices.size == at)
            given.sum(it => credits[it]) * 10 >= prices[at] * 9
          })
          .count(it => it),
      )
      .max()
    else 0
}

test "copies of a plan are cleared just when their credits can be allotted, each to one" (
  first: Tenths,
  second: Tenths,
  third: Tenths?,
  drawn: List<Tenths>,
  has_new_plan: Bool,
  seed: u32,
) {
  prices = [some(first), some(second), third].filter_map(it => it).map(it => Int(it))
  credits = (drawn.chunks(6).first() else []).map(it => Int(it))
  var charges =
    (prices + credits.map(it => -it)).map(it => charge(:plan, "start", it * 160, days_left()))
  if has_new_plan { charges.push(new_plan()) }
  in_order = found(charges)
  left = prices.size - most_canceled(prices, credits) + if has_new_plan { 1 } else { 0 }
  expect in_order.size == if left > 1 { 1 } else { 0 }

  var order = random.new(seed)
  order.shuffle(edit charges)
  expect found(charges) == in_order
}

test "credits that paid for one copy of a plan aren't taken off what's owed for the other" {
  half = charge(:plan, "start", -2000, days_left())
  again = Charge { ..half, amount: 4000 }
  expect found([old_plan(), again, new_plan(), half, half]) == ["1: Feb 20 – Mar 7, 4000"]
  expect found([old_plan(), again, new_plan(), half, half, half]) == ["1: Feb 20 – Mar 7, 2000"]
  expect found([old_plan(), again, new_plan(), half, half, half, half]) == []
}

test "only one plan's credits on one phone add up, and only on the days that they share" {
  half = charge(:plan, "start", -2000, days_left())
  for other in [Charge { ..half, phone: "2" }, Charge { ..half, kind: :discount }] {
    expect found([old_plan(), new_plan(), half, other]) == ["1: Feb 20 – Mar 7, 2000"]
  }

  expect found([old_plan(), new_plan(), half, Charge { ..half, name: "plus", amount: -1000 }])
    == ["1: Feb 20 – Mar 7, 1000"]
  expect found([
    old_plan(),
    new_plan(),
    half,
    charge(:plan, "start", -875, span(on(3, 1), on(3, 7))),
  ]) == ["1: Feb 20 – Feb 28, 1125"]
}

test "pieces reach nine tenths to the cent, though they don't divide into their days" {
  credit = charge(:plan, "start", -1, span(on(2, 20), on(2, 22)))
  plans = [old_plan(), Charge { ..credit, name: "plus", amount: 900 }]
  expect found(plans + [credit, Charge { ..credit, amount: -674 }]) == []
  expect found(plans + [credit, Charge { ..credit, amount: -673 }]) == ["1: Feb 20 – Feb 22, 76"]
}
