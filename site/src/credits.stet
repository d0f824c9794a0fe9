// Decides whether a plan's credits add up to enough, and which charge each one is for.
import ./bill { Charge }
import ./days { Day }
import ./money { Cents, prorate }

// Carriers prorate by slightly different calendars, so credits may fall this short and still match.
const least_tenths_credited = 9

// Every number of days up to 32 divides this, so credits for a month or less add up exactly.
const parts_in_a_cent: i128 = 144_403_552_893_600

pub fn is_plan_credit(charge: Charge) -> Bool { charge.kind == :plan and charge.amount < 0 }

pub fn is_same_plan(a: Charge, b: Charge) -> Bool { a.phone == b.phone and a.name == b.name }

// What a credit would give back over all of a plan's days, in parts of a cent, rounded down.
pub fn worth(credit: Charge, plan: Charge) -> i128 {
  claim result >= 0

  // Only a credit for the same plan on the same phone counts, and a discount doesn't.
  spec is_for_it = credit.kind == :plan
    and credit.amount < 0
    and credit.phone == plan.phone
    and credit.name == plan.name
  claim if is_for_it and credit.days is some(given) and plan.days is some(paid) {
    result
      == -credit.amount * (paid.last - paid.first + 1) * parts_in_a_cent
        / (given.last - given.first + 1)
  } else {
    result == 0
  }

  (some(credited), some(billed)) = (credit.days, plan.days) else return 0
  if not is_plan_credit(credit) or not is_same_plan(credit, plan) { return 0 }

  i128(-credit.amount) * billed.length() * parts_in_a_cent / credited.length()
}

// What a plan's credits have to be worth, taken together, to match it.
pub fn least_worth(plan: Charge) -> i128 {
  claim result * 10 == plan.amount * parts_in_a_cent * 9

  i128(plan.amount) * (parts_in_a_cent / 10) * least_tenths_credited
}

// One credit matches just if it gives back nine tenths of what the plan charged for each day.
pub proof fn one_credit_is_never_rounded(credit: Charge, plan: Charge) {
  require is_plan_credit(credit) and is_same_plan(credit, plan)
  claim if credit.days is some(given) and plan.days is some(paid) {
    (worth(credit, plan) >= least_worth(plan))
      == (-credit.amount * (paid.last - paid.first + 1) * 10
        >= plan.amount * (given.last - given.first + 1) * 9)
  }
}

// Cutting a credit in two never makes it worth more, and for up to 32 days it loses nothing.
pub proof fn pieces_add_up(whole: Charge, first: Charge, second: Charge, plan: Charge) {
  require first.amount < 0 and second.amount < 0 and first.amount + second.amount == whole.amount
  require first == Charge { ..whole, amount: first.amount }
  require second == Charge { ..whole, amount: second.amount }
  claim worth(first, plan) + worth(second, plan) <= worth(whole, plan)
  claim if whole.days is some(given) and given.last - given.first < 32 {
    worth(first, plan) + worth(second, plan) == worth(whole, plan)
  }

  if whole.days is some(given) and plan.days is some(paid) {
    quotients_add_up(
      -first.amount,
      -second.amount,
      paid.last - paid.first + 1,
      given.last - given.first + 1,
    )
  }
}

proof fn quotients_add_up(a: Int, b: Int, paid: Int, given: Int) {
  require a > 0 and b > 0 and paid > 0 and given > 0

  spec apart = a * paid * parts_in_a_cent / given + b * paid * parts_in_a_cent / given
  claim apart <= (a + b) * paid * parts_in_a_cent / given
  claim if given <= 32 { apart == (a + b) * paid * parts_in_a_cent / given }

  if given <= 32 {
    prove apart == (a + b) * paid * parts_in_a_cent / given by { cases given }
  }
}

// There are too many ways to allot dozens of credits, so the search stops after about this many
// looks at a charge. It has tried the likeliest way by then.
const most_looks = 10_000

// Where one plan has several of the open charges, this proposes the one that each of the day's
// credits is for. It cancels as many as it can, and then the dearest. All are positions among the
// charges.
pub fn allot_credits(charges: [Charge], open: [Int], day: Day) -> Map<Int, Int> {
  var proposed = Map<Int, Int>()
  if open.size < 2 { return proposed }

  var by_plan = Map<Text, List<Int>>()
  for at, credit in charges {
    if is_plan_credit(credit) and credit.phone == charges[open[0]].phone and credit.covers(day) {
      by_plan.get_or_insert(credit.name, []).push(at)
    }
  }

  for name, own in by_plan {
    // They're sorted so that the answer doesn't depend on the order of the lines.
    copies = open.filter(at => charges[at].name == name).sorted_by(at => rank(charges[at]))
    if copies.size < 2 { continue }
    credits = own.sorted_by(at => rank(charges[at]))
    for at, chosen in best_way(copies.map(it => charges[it]), credits.map(it => charges[it])) {
      proposed[credits[at]] = copies[chosen]
    }
  }

  proposed
}

// The dearest by the day comes first.
fn rank(charge: Charge) -> (Cents, Int, Cents) {
  (-yearly_price(charge).abs(), charge.days?.first else 0, charge.amount)
}

fn yearly_price(charge: Charge) -> Cents { prorate(charge.amount, 365, days_in(charge)) }

fn days_in(charge: Charge) -> Int {
  (charge.days else panic("only what covers a day is allotted")).length()
}

// Gives each credit in turn to a charge that still lacks something, and then goes back to try the
// other choices. Any credits that are left once every charge is matched go to none.
fn best_way(plans: [Charge], credits: [Charge]) -> List<Int> {
  var lacking = plans.map(least_worth), toward = List<Int>()
  var untried: List<List<Int>> = [choices(credits.first(), plans, lacking)]
  var best = List<Int>(), best_score = (-1, 0)
  for _ in 0..credits.size + most_looks / plans.size {
    if untried[toward.size].pop() is some(at) {
      lacking[at] -= worth(credits[toward.size], plans[at])
      toward.push(at)
      untried.push(choices(credits.get(toward.size), plans, lacking))
      if not untried[toward.size].is_empty() { continue }

      matched = List.filled_by(plans.size, it => it).filter(it => lacking[it] <= 0)
      score = (matched.size, matched.sum(it => yearly_price(plans[it])))
      if score > best_score { (best, best_score) = (toward, score) }
      if matched.size == plans.size { break }
    } else {
      last = toward.pop() else break
      _ = untried.pop()
      lacking[last] += worth(credits[toward.size], plans[last])
    }
  }

  best
}

// The likeliest comes last. That's the dearest charge that the credit finishes, or else the one
// that it comes closest to finishing.
fn choices(next: Charge?, plans: [Charge], lacking: [i128]) -> List<Int> {
  credit = next else return []
  open = List
    .filled_by(plans.size, at => at)
    .filter(
      at => lacking[at] > 0
        and (at == 0 or lacking[at] != lacking[at - 1] or plans[at] != plans[at - 1])
    )
  shortfalls =
    open.map(at => (max(0, lacking[at] - worth(credit, plans[at])) / days_in(plans[at]), at))
  shortfalls.sorted().reversed().map(it => it.1)
}
