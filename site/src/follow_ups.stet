// What was raised about an earlier bill, and how much of it is still owed.
import ./money { Cents }

pub data FollowUp {
  title: Text,
  phone: Text,
  words: Text,
  // The bill that it's from, as in "bill of $104.00 for Dec 8 – Jan 7, 2027".
  source: Text,
  claimed: Cents,
  is_promised: Bool = false,
  // What was owed when the family let it go.
  given_up: Cents = 0,
} where claimed > 0 and given_up >= 0

// Follow-ups are oldest first, and only a move changes their places. A note is kept under this.
pub fn follow_up_id(place: Int) -> Text { "follow-up|{place}" }

// Where a follow-up stands today.
pub type Standing {
  pub readonly place: Int,
  pub readonly follow_up: FollowUp,
  pub readonly let_go: Cents,
  pub readonly owed: Cents,
}

pub fn Standing.id(self) -> Text { follow_up_id(@place) }

pub fn standings(follow_ups: [FollowUp]) -> List<Standing> {
  List.filled_by(follow_ups.size, place => standing_of(follow_ups[place], place))
}

fn standing_of(follow_up: FollowUp, place: Int) -> Standing {
  let_go = min(follow_up.given_up, follow_up.claimed)
  Standing { place, follow_up, let_go, owed: follow_up.claimed - let_go }
}

pub fn still_owed(standings: [Standing]) -> List<Standing> { standings.filter(it => it.owed > 0) }

pub fn total_owed(standings: [Standing]) -> Cents { standings.sum(it => it.owed) }
