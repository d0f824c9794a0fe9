import ../test_helpers/readings { compared, extras, forecast, read_extras, read_texts }

// The partial month alone would be scaled up to $6.20.
const partial = "Cloud Mar 20 - Apr 7 $3.80"

test "the whole month gives the price, however the two are written" {
  for whole in ["Cloud $6", "Cloud Mar 8 - Apr 7 $6", "Cloud Apr 8 - May 7 $6"] {
    for part in [partial, "Cloud, prorated from Mar 20 $3.80", "Cloud (partial month) $3.80"] {
      expect extras("", "{part}\n{whole}") == 600 and extras("", "{whole}\n{part}") == 600
    }
  }
}

test "it's new on this phone, whatever another phone has" {
  leo = "Leo 555-010-2222\nCloud $6"
  expect extras(leo, "{partial}\nCloud $6\n{leo}") == 1200
  expect extras("", "{partial}\n{leo}") == 1220
}

test "a partial month of something that the phone already had is a second copy" {
  expect extras("Cloud $6", "Cloud $6\n{partial}") == 1220

  both = read_extras("Cloud $6.20\nCloud Feb 22 - Mar 7 $3.10", "Cloud $6.20\nCloud $6.20")
  expect compared(both).changes.sum(it => it.lasting()) == 0
}

test "a discount with an add-on's name isn't its whole month" {
  expect extras("", "{partial}\nCloud 1 of 12 -$2") == 420
}

test "a credit may waive the partial month, or show that the price changed" {
  expect extras("", "Cloud $6\n{partial}\nCloud Mar 20 - Apr 7 -$3.80") == 600
  expect extras("", "Cloud $3.10\n{partial}\nCloud Mar 20 - Apr 7 -$1.90") == 620
}

test "30 days are part of a month if their price says so, though nothing gives the cycle" {
  for (price, likely) in [("$18.00", 1860), ("$18.60", 3720), ("$9.00", 2760)] {
    later = "Cloud Dec 2 - Dec 31, 2026 {price}\nCloud $18.60"
    expect forecast(read_texts("", later)) == likely
  }
}
