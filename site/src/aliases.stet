// Recognizes a charge that has come back under another name, or on another phone.
import ./bill { Charge }

// A discount may have the same name as the thing that it's taken off.
pub data Identity { phone: Text, name: Text, is_discount: Bool }

pub fn identity_of(charge: Charge) -> Identity {
  Identity { phone: charge.phone, name: charge.name, is_discount: charge.kind == :discount }
}

// Maps a charge on the later bill to what it was on the earlier one. The surest matches are made
// first, so that a doubtful one can't take their partners.
pub fn find_aliases(earlier: [Charge], later: [Charge]) -> Map<Identity, Identity> {
  (gone, arrived) = (unpartnered(earlier, later), unpartnered(later, earlier))
  var candidates = List<(Int, Identity, Identity)>()
  for was in gone {
    for now in arrived {
      score = likeness(was, now)
      if score > 0 { candidates.push((score, identity_of(now), identity_of(was))) }
    }
  }

  var aliases = Map<Identity, Identity>(), taken = Set<Identity>()
  for (_, now, was) in candidates.sorted_by(candidate => -candidate.0) {
    if aliases.has(now) or taken.has(was) { continue }
    aliases[now] = was
    taken.add(was)
  }

  aliases
}

// The monthly charges that have no namesake on the same phone of the other bill.
fn unpartnered(charges: [Charge], others: [Charge]) -> List<Charge> {
  partners = Set.of(others.filter(can_have_alias).map(identity_of))
  charges.filter(charge => can_have_alias(charge) and not partners.has(identity_of(charge)))
}

fn can_have_alias(charge: Charge) -> Bool {
  charge.kind is :device | :add_on | :discount and not charge.is_reversal()
}

// Zero means that they aren't the same thing. Only a discount is followed to another phone.
fn likeness(was: Charge, now: Charge) -> Int {
  if was.kind != now.kind or not could_follow(was, now) { return 0 }

  same_price = if was.amount == now.amount { 50 } else { 0 }
  if was.phone != now.phone {
    return if was.kind == :discount and was.name == now.name { 200 + same_price } else { 0 }
  }

  shared = percent_of_words_shared(was.name, now.name)
  if shared > 0 and shared + same_price > 50 { shared + same_price } else { 0 }
}

// Payment 1 of a new phone doesn't continue payment 36 of the old one.
fn could_follow(was: Charge, now: Charge) -> Bool {
  (some(first), some(second)) = (was.installment, now.installment) else return true
  first.out_of == second.out_of and first.number < second.number
}

// So many charges have these words that sharing one means nothing.
const common_words: List<Text> = [
  "discount", "credit", "promo", "promotion", "payment", "device", "plan",
]

fn percent_of_words_shared(a: Str, b: Str) -> Int {
  (ours, theirs) = (telling_words(a), telling_words(b))
  if ours.is_empty() or theirs.is_empty() { return 0 }
  100 * ours.count(word => theirs.has(word)) / max(ours.size, theirs.size)
}

fn telling_words(name: Str) -> List<Text> {
  name.words().list().filter(word => not common_words.has(word)).map(word => Text(word))
}
