// Compares two bills. This is where the explanation is held to the difference between them.
import ./aliases { Identity, find_aliases, identity_of }
import ./bill { Bill, Charge }
import ./changes { Change }
import ./forecast { outlooks }
import ./money { Cents }
import ./pairing { net, pair_up }
import ./repeated_fees { fee_key, part_repeated_fees }

pub type Comparison {
  pub readonly earlier: Bill,
  pub readonly later: Bill,
  // What's different, and any fee that's on both bills, with the largest rise first.
  pub readonly changes: List<Change>,
  pub readonly unchanged: List<Change>,
  pub readonly remainder: Cents,
}
  // The explained changes and the remainder equal the difference between the bills.
  claim @changes.sum(change => net(change.pair)) + @remainder == @later.total - @earlier.total
  // The remainder is no plug. It's only what the bills' own charges leave out of their totals.
  claim @remainder == @later.unitemized() - @earlier.unitemized()

pub fn compare(earlier: Bill, later: Bill) -> Comparison {
  claim result.earlier == earlier and result.later == later

  aliases = find_aliases(earlier.charges, later.charges)
  before = part_repeated_fees(outlooks(earlier), later.charges)
  after = part_repeated_fees(outlooks(later), earlier.charges)
  pairs = pair_up(before.rest, after.rest, outlook => topic_of(outlook.charge, aliases))
    + pair_up(before.repeated, after.repeated, outlook => fee_key(outlook.charge))
  var changes = List<Change>(), unchanged = List<Change>()
  for done, pair in pairs {
    invariant changes.sum(it => net(it.pair)) == pairs[..done].sum(net)

    change = Change.of(pair)
    if change.event == :unchanged { unchanged.push(change) } else { changes.push(change) }
  }

  changes.sort_by(change => -change.amount())
  remainder = later.unitemized() - earlier.unitemized()
  Comparison { earlier, later, changes, unchanged, remainder }
}

pub fn Comparison.difference(self) -> Cents { @later.total - @earlier.total }

pub fn Comparison.charges(self) -> List<Charge> { @earlier.charges + @later.charges }

// Charges with the same topic make one change. All of a phone's plans and their credits share one,
// which is what gathers the pieces of a midmonth change.
fn topic_of(charge: Charge, aliases: Map<Identity, Identity>) -> Text {
  identity = aliases.get(identity_of(charge)) else identity_of(charge)
  match charge.kind {
    :plan => "plan|{charge.phone}"
    :tax => "taxes"
    :balance => "balance"
    :device | :add_on => "monthly|{identity.phone}|{identity.name}"
    :discount => "discount|{identity.phone}|{identity.name}"
    :one_time | :unclear | :not_a_charge => "once|{charge.phone}|{charge.name}"
  }
}
