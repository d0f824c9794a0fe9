// Last month's bill may still show doubled days that a follow-up is for. This works out which days
// need an item of their own, so that none is missed or asked for twice.
import ./bill { Charge }
import ./days { Day, Span }
import ./double_billing { Overlap, is_plan_charge }

pub data Followed { overlap: Overlap, is_owed: Bool }

pub fn Followed.covers(self, phone: Str, day: Day) -> Bool {
  @overlap.phone == phone and @overlap.days.has(day)
}

// The days that are being followed up, and the charges that have come since.
pub data History { followed: List<Followed> = [], since: List<Charge> = [] }

pub type Status =
  | unasked
  // They were followed up, and then this month's bill charged for them once more.
  | billed_again
  | settled

// A run of doubled days that has an item of its own.
pub data Stretch { overlap: Overlap, status: Status }

// It's none if a follow-up is asking for all that's owed for the day.
fn History.status_of(self, phone: Str, day: Day) -> Status? {
  spec is_followed = @followed.any(it => it.overlap.phone == phone and it.overlap.days.has(day))
  claim (result == Status.unasked) == not is_followed
  claim if result is none {
    @followed.any(it => it.is_owed and it.overlap.phone == phone and it.overlap.days.has(day))
  }

  if not @followed.any(it => it.covers(phone, day)) { return :unasked }
  if @since.any(it => is_plan_charge(it) and it.phone == phone and it.covers(day)) {
    return :billed_again
  }

  if @followed.any(it => it.is_owed and it.covers(phone, day)) { none } else { :settled }
}

pub fn stretches(overlaps: [Overlap], history: History) -> List<Stretch> {
  claim if history.followed.is_empty() {
    result == overlaps.map(overlap => Stretch { overlap, status: :unasked })
  }

  // No doubled day is missed or made up.
  claim every phone: Text {
    every day: Day {
      is_listed(result, phone, day)
        == (is_among(overlaps, phone, day) and history.status_of(phone, day) is not none)
    }
  }

  // No day that's followed is asked for afresh.
  claim every stretch in result { has_its_status(stretch, history) }

  if history.followed.is_empty() {
    return overlaps.map(overlap => Stretch { overlap, status: :unasked })
  }

  var found = List<Stretch>()
  for overlap in overlaps { found.append(stretches_of(overlap, history)) }

  found
}

fn stretches_of(overlap: Overlap, history: History) -> List<Stretch> {
  claim every phone: Text {
    every day: Day {
      is_listed(result, phone, day)
        == (phone == overlap.phone
          and overlap.days.has(day)
          and history.status_of(phone, day) is not none)
    }
  }

  claim every stretch in result { has_its_status(stretch, history) }

  var found = List<Stretch>()
  for next in overlap.days.first..=overlap.days.last {
    invariant every phone: Text {
      every day: Day {
        is_listed(found, phone, day)
          == (phone == overlap.phone
            and overlap.days.first <= day < next
            and history.status_of(phone, day) is not none)
      }
    }

    status = history.status_of(overlap.phone, next) else continue
    add_day(edit found, overlap.phone, next, status)
  }

  found
}

pub spec fn is_listed(found: [Stretch], phone: Str, day: Day) -> Bool {
  found.any(it => it.overlap.phone == phone and it.overlap.days.has(day))
}

spec fn is_among(overlaps: [Overlap], phone: Str, day: Day) -> Bool {
  overlaps.any(it => it.phone == phone and it.days.has(day))
}

spec fn has_its_status(stretch: Stretch, history: History) -> Bool {
  every day: Day {
    if stretch.overlap.days.has(day) {
      history.status_of(stretch.overlap.phone, day) == stretch.status
    }
  }
}

fn add_day(edit found: List<Stretch>, phone: Str, day: Day, status: Status) {
  if found.last() is some(run)
      and run.status == status
      and run.overlap.phone == phone
      and run.overlap.days.last == day - 1 {
    found[found.size - 1].overlap.days = Span { first: run.overlap.days.first, last: day }
  } else {
    found.push(Stretch { overlap: Overlap { phone, days: Span { first: day, last: day } }, status })
  }
}
