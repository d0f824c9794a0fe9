import ./helpers { charge, on, span }

// The old plan costs $2.50 a day, and the change comes with 16 of its 28 days left.
fn old_plan() -> Charge { charge(:plan, "start", 7000, span(on(2, 8), on(3, 7))) }

fn days_left() -> Span { span(on(2, 20), on(3, 7)) }

fn new_plan() -> Charge { charge(:plan, "plus", 5143, days_left()) }

fn found(charges: [Charge]) -> List<Text> {
  overlaps(charges)
    .map(overlap => "{overlap.phone}: {overlap.days.text()}, {overlap.overcharge(charges)}")
}

test "days under two plans are found, and priced at the old plan's rate" {
  expect found([old_plan(), new_plan()]) == ["1: Feb 20 – Mar 7, 4000"]
}

test "a matching credit settles them" {
  expect found([old_plan(), new_plan(), charge(:plan, "start", -4000, days_left())]) == []
}

test "a credit matches from nine tenths of the prorated price" {
  expect found([old_plan(), new_plan(), charge(:plan, "start", -3600, days_left())]) == []
  short = charge(:plan, "start", -3599, days_left())
  expect found([old_plan(), new_plan(), short]) == ["1: Feb 20 – Mar 7, 401"]
}

test "a credit for the middle days leaves a run on each side" {
  credit = charge(:plan, "start", -2500, span(on(2, 22), on(3, 3)))
  expect found([old_plan(), new_plan(), credit])
    == ["1: Feb 20 – Feb 21, 500", "1: Mar 4 – Mar 7, 1000"]
}

test "a credit for another phone, another plan or no days doesn't match" {
  for credit in [
    charge(:plan, "start", -4000, days_left(), phone: "2"),
    charge(:plan, "basic", -4000, days_left()),
    charge(:discount, "start", -4000, days_left()),
    charge(:plan, "start", -4000),
  ] {
    expect found([old_plan(), new_plan(), credit]) == ["1: Feb 20 – Mar 7, 4000"]
  }
}

test "one credit doesn't pay back two copies of a plan" {
  credit = charge(:plan, "start", -4000, days_left())
  expect found([old_plan(), old_plan(), new_plan(), credit]) == ["1: Feb 8 – Mar 7, 7000"]
}

test "a credit for the cheaper of one plan's two prices counts, whichever is listed first" {
  dearer = charge(:plan, "start", 8000, days_left())
  credit = charge(:plan, "start", -4000, days_left())
  expect found([old_plan(), dearer, credit]) == [] and found([dearer, old_plan(), credit]) == []
}

test "plans that meet end to end don't overlap, but one shared day does" {
  expect found([old_plan(), charge(:plan, "plus", 9000, span(on(3, 8), on(4, 7)))]) == []
  expect found([old_plan(), charge(:plan, "plus", 9000, span(on(3, 7), on(4, 6)))])
    == ["1: Mar 7, 250"]
}

test "two phones may each have a plan" {
  expect found([old_plan(), Charge { ..new_plan(), phone: "2" }]) == []
  expect found([]) == []
}

type Small = Int where 0 <= it <= 2
type Offset = Int where 0 <= it <= 6
data Piece { phone: Small, plan: Small, start: Offset, extra_days: Offset, is_credit: Bool }

fn Piece.has(self, day: Day) -> Bool { @start <= day <= @start + @extra_days }

test "it agrees with a tally of each plan's charges and credits, day by day" (pieces: List<Piece>) {
  charges = pieces.map(piece => {
    price = 100 * (piece.extra_days + 1) * if piece.is_credit { -1 } else { 1 }
    during = span(piece.start, piece.start + piece.extra_days)
    charge(:plan, "{piece.plan}", price, during, phone: "{piece.phone}")
  })

  all_found = overlaps(charges)
  for phone in 0..3 {
    for day in 0..14 {
      var tally = [0, 0, 0]
      for piece in pieces.filter(it => it.phone == phone and it.has(day)) {
        tally[piece.plan] += if piece.is_credit { -1 } else { 1 }
      }

      times_listed = all_found.count(it => it.phone == "{phone}" and it.days.has(day))
      expect times_listed == if tally.sum(net => max(0, net)) >= 2 { 1 } else { 0 }
    }
  }
}

test "hundreds of plans on one phone are priced in good time" {
  yearly = charge(:plan, "start", 100, span(on(1, 1), on(12, 31)))
  expect found(List.filled(250, yearly)) == ["1: Jan 1 – Dec 31, 24900"]
}
