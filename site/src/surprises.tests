import ./money { signed }
import ./test_helpers/lines { start }
import ./test_helpers/readings { read_danas }

fn gap_after(earlier: Str, later: Str) -> Gap {
  reading = read_danas(earlier, later)
  gap_between(forecast_from(reading.earlier.bill, ""), reading.later.bill)
}

fn listed(earlier: Str, later: Str) -> List<Text> {
  gap_after(earlier, later).surprises.map(it => "{it.label}, {it.remark()}: {signed(it.amount())}")
}

test "a bill that's as forecast has no surprises, though a payment ended and a fee dropped off" {
  earlier = "{start}\nPixel 24 of 24 $30\niPhone 3 of 36 $20\nLate fee $7"
  gap = gap_after(earlier, "{start}\niPhone 4 of 36 $20\nVoicemail $0.00")
  expect gap.headline() == "This bill is just as forecast, at $65.00." and not gap.has_parts()
}

test "surprises that cancel out are still listed" {
  (earlier, later) = ("{start}\nCloud storage $5", "{start}\nLate fee $5")
  expect listed(earlier, later) == ["Cloud storage, missing: −$5.00", "Late fee, new: +$5.00"]
  expect gap_after(earlier, later).headline()
    == "This bill comes to the forecast of $50.00, but with other charges."
}

test "a partial month, a credit or a second copy doesn't take a whole month's place" {
  expect listed(
    start,
    "Unlimited Start Nov 20 - Dec 7 $9\nUnlimited Start Dec 1 - Dec 7 -$2\nUnlimited Start $49",
  )
    == [
      "Unlimited Start, $49.00 instead of $45.00: +$4.00",
      "Unlimited Start, new for Nov 20 – Dec 7: +$9.00",
      "Unlimited Start, new for Dec 1 – Dec 7: −$2.00",
    ]
  expect listed("{start}\nCloud $5", "{start}\nCloud $9\nCloud $5") == ["Cloud, new: +$9.00"]
}

test "a charge on another phone is missing from one and new on the other" {
  expect listed("{start}\nCloud $5", "{start}\nZoe 555-010-6652\nCloud $5")
    == ["Cloud, missing: −$5.00", "Cloud, new: +$5.00"]
}
