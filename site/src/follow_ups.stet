// What was raised about an earlier bill, and how much of it is still owed.
import ./money { Cents }

pub data FollowUp {
  title: Text,
  phone: Text,
  words: Text,
  // The bill that it's from, as in "bill of $104.00 for Dec 8 – Jan 7, 2027".
  source: Text,
  claimed: Cents,
  is_promised: Bool = false,
} where claimed > 0

// Follow-ups are oldest first, and only a move changes their places. A note is kept under this.
pub fn follow_up_id(place: Int) -> Text { "follow-up|{place}" }

// Where a follow-up stands today.
pub type Standing {
  pub readonly place: Int,
  pub readonly follow_up: FollowUp,
  pub readonly owed: Cents,
}

pub fn Standing.id(self) -> Text { follow_up_id(@place) }

pub fn standings(follow_ups: [FollowUp]) -> List<Standing> {
  List.filled_by(
    follow_ups.size,
    place => Standing { place, follow_up: follow_ups[place], owed: follow_ups[place].claimed },
  )
}

pub fn still_owed(standings: [Standing]) -> List<Standing> { standings.filter(it => it.owed > 0) }
