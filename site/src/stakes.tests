// What's at stake for a change that the family questions, and so what its follow-up claims.
import ./comparison { Comparison }
import ./marks { Mark, parts_of }
import ./money { dollars, signed }
import ./moving_on { next_follow_ups }
import ./people { People }
import ./questions { Question, questions }
import ./test_helpers/lines { plus, start }
import ./test_helpers/readings { compared, read_danas }

fn question_everything(earlier: Str, later: Str) -> (Comparison, List<Question>) {
  reading = read_danas(earlier, later)
  comparison = compared(reading)
  marks = Map.of(parts_of(comparison), part => (part.id, Mark.questionable))
  (comparison, questions(comparison, marks, People {}))
}

// With every card questioned, each card's figure, and then what each follow-up would claim.
fn claims(earlier: Str, later: Str) -> (List<Text>, List<Text>) {
  (comparison, items) = question_everything(earlier, later)
  (
    comparison.changes.map(it => signed(it.amount())),
    next_follow_ups([], items, Map(), comparison.later).map(it => dollars(it.claimed)),
  )
}

test "a price rise is claimed from the old price, whatever partial months came before it" {
  expect claims("Unlimited Start Nov 28 - Dec 7 $15.00", "Unlimited Start $55.00")
    == (["+$40.00"], ["$10.00"])

  upgrade = "Unlimited Start Oct 20 - Nov 7 -$27.58\nUnlimited Plus Oct 20 - Nov 7 $39.84"
  expect claims("{upgrade}\n{plus}", "Unlimited Plus $69.00") == (["−$8.26"], ["$4.00"])
}

test "so is a lost discount" {
  discount = "Loyalty discount Oct 28 - Nov 7 -$3.55\nLoyalty discount -$10.00"
  expect claims("{start}\n{discount}", start) == (["+$13.55"], ["$10.00"])
}

test "a rise that this bill backdates is claimed for those days too" {
  backdated = "Unlimited Start Nov 20 - Dec 7 -$27.00\nUnlimited Start Nov 20 - Dec 7 $33.00"
  expect claims(start, "{backdated}\nUnlimited Start $55.00") == (["+$16.00"], ["$16.00"])
}

fn fee_claims(earlier: Str, later: Str) -> (List<Text>, List<Text>) {
  claims("{start}\n{earlier}", "{start}\n{later}")
}

test "a fee is claimed in full, whatever last month's was" {
  expect fee_claims("Roaming $50.00", "Roaming $30.00") == (["−$20.00"], ["$30.00"])
  expect fee_claims("Late fee $7.00", "Late fee $9.00") == (["+$2.00"], ["$9.00"])
  expect fee_claims("Late fee refund -$7.00", "Late fee $7.00") == (["+$14.00"], ["$7.00"])

  pass = "TravelPass $12.00\n"
  expect fee_claims(pass, pass.repeat(3)) == (["+$24.00", "$0.00"], ["$24.00", "$12.00"])
}

// How Dana came to end last month on Unlimited Plus, at $2.00 a day.
table Past      | lines: Str {
  steady        | "Unlimited Plus $60"
  joined        | "Unlimited Plus Nov DAY - Dec 7 PART"
  joined_before | "Unlimited Plus Oct DAY - Nov 7 PART\nUnlimited Plus $60"
  upgraded      | "Unlimited Start $30\nUnlimited Start Nov DAY - Dec 7 -HALF\nUnlimited Plus Nov DAY - Dec 7 PART"
  uncredited    | "Unlimited Start $30\nUnlimited Plus Nov DAY - Dec 7 PART"
  refunded      | "Unlimited Plus Oct DAY - Oct 30 -HALF\nUnlimited Plus $60"
}

// What else this month's bill has for that plan, what that adds to the rise, and what it doubles.
table Extra | lines: Str                         | adds: Int                              | doubles: Int {
  nothing   | ""                                 | 0                                      | 0
  backdated | "Unlimited Plus Dec 3 - Dec 7 -$10\nUnlimited Plus Dec 3 - Dec 7 $12" | 200 | 0
  rebilled  | "Unlimited Plus Dec 3 - Dec 7 $12" | 200                                    | 1000
}

type DayOfMonth = Int where 12 <= it <= 29
type Rise = Int where 700 <= it <= 3000

test "whatever last month's partial months were, a rise is claimed once and in full" (
  past: Past,
  day: DayOfMonth,
  rise: Rise,
  extra: Extra,
) {
  set_time_limit(120s)
  days = 38 - day
  earlier =
    past.lines.replace("DAY", "{day}").replace("PART", "${2 * days}").replace("HALF", "${days}")
  (_, items) = question_everything(earlier, "{extra.lines}\nUnlimited Plus {dollars(6000 + rise)}")
  expect items.filter(it => not it.is_billed_twice()).map(it => (it.amount, it.monthly))
    == [(rise + extra.adds, rise)]
  expect items.filter(it => it.is_billed_twice()).sum(it => it.amount)
    == extra.doubles + if past == :uncredited { days * 100 } else { 0 }
}

test "last month's doubled days aren't taken off a rise that's backdated over them" {
  backdated = "Unlimited Plus Dec 3 - Dec 7 -$10\nUnlimited Plus Dec 3 - Dec 7 $12"
  expect claims(
    "Unlimited Start $30\nUnlimited Plus Nov 12 - Dec 7 $52",
    "{backdated}\nUnlimited Plus $67",
  ).1 == ["$26.00", "$9.00"]
}

test "last month's refund isn't asked for beside the fee that's charged again" {
  refund = each("-$7.00", "-$14.00")
  expect fee_claims("Late fee $7.00\nLate fee refund {refund}", "Late fee $7.00").1 == ["$7.00"]
}

type Fee = Int where 1 <= it <= 3
type FeeOrRefund = Int where -3 <= it <= 3

test "whatever last month's fees and refunds were, each of this month's fees is at stake just once" (
  before: List<FeeOrRefund>,
  first: Fee,
  others: List<Fee>,
  is_unfamiliar: Bool,
) {
  set_time_limit(120s)
  after = [first] + others[..min(others.size, 3)]

  // An unfamiliar line that's the same on both bills is monthly, so last month's have cents.
  (name, cents) = if is_unfamiliar { ("Screen repair", 1) } else { ("Late fee", 0) }
  earlier = before[..min(before.size, 4)].map(it => "{name} {dollars(it * 100 + cents)}")
  (comparison, items) = question_everything(
    "{start}\n{earlier.join("\n")}",
    "{start}\n{after.map(it => "{name} ${it}").join("\n")}",
  )

  // Fees that come to just what last month's did have no card to question.
  without_a_card =
    comparison.unchanged.flat_map(it => it.pair.after).filter(it => it.charge.is_one_time())
  expect items.sum(it => it.amount) + without_a_card.sum(it => it.charge.amount)
    == after.sum() * 100
}

test "other items keep their amounts" {
  joined = "Unlimited Start Nov 28 - Dec 7 $15.00"
  expect claims(joined, plus).1 == ["$50.00"]
  expect claims(joined, start).1 == ["$30.00"]
  expect fee_claims("Courtesy credit -$20.00", "Courtesy credit -$5.00").1 == ["$15.00"]
  expect fee_claims("Courtesy credit -$20.00", "").1 == ["$20.00"]
  expect fee_claims("State tax $4.00", "State tax $5.00").1 == ["$1.00"]
}

test "marks and promises are still kept by the card's figure" {
  (_, items) = question_everything("{start}\nRoaming $50", "Unlimited Start $55\nRoaming $30")
  expect items.map(it => it.id) == ["plan|(555) 010-4417|1000", "once|(555) 010-4417|roaming|-2000"]
}
