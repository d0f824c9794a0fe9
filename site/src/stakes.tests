// What's at stake for a change that the family questions, and so what its follow-up claims.
import ./comparison { compare }
import ./marks { Mark, parts_of }
import ./money { dollars, signed }
import ./moving_on { next_follow_ups }
import ./people { People }
import ./questions { questions }
import ./reading/danas { read_danas, start }

// With every card questioned, each card's figure, and then what each follow-up would claim.
fn claims(earlier: Str, later: Str) -> (List<Text>, List<Text>) {
  reading = read_danas(later, earlier: earlier)
  comparison = compare(reading.earlier.bill, reading.later.bill)
  marks = Map.of(parts_of(comparison), part => (part.id, Mark.questionable))
  items = questions(comparison, marks, People {})
  (
    comparison.changes.map(it => signed(it.amount())),
    next_follow_ups([], items, Map(), comparison.later).map(it => dollars(it.claimed)),
  )
}

test "a price rise is claimed from the old price, whatever partial months came before it" {
  expect claims("Unlimited Start Nov 28 - Dec 7 $15.00", "Unlimited Start $55.00")
    == (["+$40.00"], ["$10.00"])

  upgrade = "Unlimited Start Oct 20 - Nov 7 -$27.58\nUnlimited Plus Oct 20 - Nov 7 $39.84"
  expect claims("{upgrade}\nUnlimited Plus $65.00", "Unlimited Plus $69.00")
    == (["−$8.26"], ["$4.00"])
}

test "so is a lost discount" {
  discount = "Loyalty discount Oct 28 - Nov 7 -$3.55\nLoyalty discount -$10.00"
  expect claims("{start}\n{discount}", start) == (["+$13.55"], ["$10.00"])
}

test "a rise that this bill backdates is claimed for those days too" {
  backdated = "Unlimited Start Nov 20 - Dec 7 -$27.00\nUnlimited Start Nov 20 - Dec 7 $33.00"
  expect claims(start, "{backdated}\nUnlimited Start $55.00") == (["+$16.00"], ["$16.00"])
}

fn fee_claims(earlier: Str, later: Str) -> (List<Text>, List<Text>) {
  claims("{start}\n{earlier}", "{start}\n{later}")
}

test "a fee is claimed in full, whatever last month's was" {
  expect fee_claims("Roaming $50.00", "Roaming $30.00") == (["−$20.00"], ["$30.00"])
  expect fee_claims("Late fee $7.00", "Late fee $9.00") == (["+$2.00"], ["$9.00"])
  expect fee_claims("Late fee refund -$7.00", "Late fee $7.00") == (["+$14.00"], ["$7.00"])

  pass = "TravelPass $12.00\n"
  expect fee_claims(pass, pass.repeat(3)) == (["+$24.00", "$0.00"], ["$24.00", "$12.00"])
}
