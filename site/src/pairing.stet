// Sorts the charges of two bills into pairs, without losing or repeating a cent.
import ./forecast { Outlook }
import ./money { Cents }

// The charges of each bill that are about one thing. Either side may have several, or none.
pub data Pair { key: Text, before: List<Outlook>, after: List<Outlook> }

pub fn billed(outlooks: [Outlook]) -> Cents { outlooks.sum(outlook => outlook.charge.amount) }

pub fn Pair.difference(self) -> Cents {
  claim result == net(self)

  billed(@after) - billed(@before)
}

// What a pair adds to the bill, in a proof's arithmetic, which can't overflow.
pub spec fn net(pair: Pair) -> Int {
  pair.after.sum(outlook => outlook.charge.amount)
    - pair.before.sum(outlook => outlook.charge.amount)
}

pub fn Pair.both_sides(self) -> List<Outlook> { @before + @after }

// Pairs the charges that have the same key. The keys can be chosen as cleverly or as badly as you
// like, and the pairs will still add up to the bills.
pub fn pair_up(before: [Outlook], after: [Outlook], key_of: fn(Outlook) -> Text) -> List<Pair> {
  claim result.sum(net) == after.sum(it => it.charge.amount) - before.sum(it => it.charge.amount)
  claim result.sum(pair => pair.before.size) == before.size
  claim result.sum(pair => pair.after.size) == after.size

  var pairs = List<Pair>()
  for done, outlook in before {
    invariant pairs.sum(net) == -before[..done].sum(it => it.charge.amount)
    invariant pairs.sum(pair => pair.before.size) == done
      and pairs.sum(pair => pair.after.size) == 0

    at = find_or_add(edit pairs, key_of(outlook))
    pairs[at].before.push(outlook)
  }

  for done, outlook in after {
    invariant pairs.sum(net)
      == after[..done].sum(it => it.charge.amount) - before.sum(it => it.charge.amount)
    invariant pairs.sum(pair => pair.before.size) == before.size
    invariant pairs.sum(pair => pair.after.size) == done

    at = find_or_add(edit pairs, key_of(outlook))
    pairs[at].after.push(outlook)
  }

  pairs
}

fn find_or_add(edit pairs: List<Pair>, key: Str) -> Int {
  if pairs.find_where(pair => pair.key == key) is some(at) { return at }
  pairs.push(Pair { key, before: [], after: [] })
  pairs.size - 1
}
