// A bill may give the dates of the one before it, or of the one after.
import ./both { Reading }
import ./danas { december, doubled, forecast, november, read_texts, start }

const dana = "Dana 555-010-4417\n{start}"
const new_plan = "Unlimited Plus Dec 20 - Jan 7 $39.84"

fn months(reading: Reading) -> List<Text> {
  [reading.earlier.bill.month.text(), reading.later.bill.month.text()]
}

fn expect_the_change(reading: Reading) {
  expect months(reading) == ["Nov 8 – Dec 7", "Dec 8 – Jan 7"]
  expect doubled(reading) == ["Dec 20 – Jan 7"] and forecast(reading) == 6500
}

test "another bill's dates above the billing period don't hide doubled days" {
  (words, on_novembers, on_decembers) = each(
    ("Previous bill", "Oct 8 - Nov 7, 2026", "Nov 8 - Dec 7, 2026"),
    ("Last billing period", "Oct 8 - Nov 7, 2026", "Nov 8 - Dec 7, 2026"),
    ("Next billing period", "Dec 8, 2026 - Jan 7, 2027", "Jan 8 - Feb 7, 2027"),
  )
  expect_the_change(
    read_texts(
      "{words} {on_novembers}\n{november}\n{dana}\nTotal due $45.00",
      "{words} {on_decembers}\n{december}\n{dana}\n{new_plan}\nTotal due $84.84",
    )
  )
}

test "nor do they make any up" {
  reading =
    read_texts("{november}\n{dana}", "Previous bill Nov 8 - Dec 7, 2026\n{december}\n{dana}")
  expect doubled(reading) == []
}
