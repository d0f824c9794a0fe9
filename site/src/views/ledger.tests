import test_tabs { css }
import ../test_helpers/visits { explain, open_example }

with test_tabs

test "each charge faces its partner, and the pieces of a plan change have rows of their own" {
  tab = explain(
    "Unlimited Start Feb 1 - Feb 28 $56\nCloud $5\nHulu $8",
    "Hulu $8\nUnlimited Plus Mar 1 - Mar 31 $84\nUnlimited Start Feb 19 - Feb 28 -$20\nTotal due $73",
  )
  tab.click("Side by side")
  expect tab.texts(css(".charge, .figure")).chunks(4).map(row => row.join(" | ")) == [
    "Unlimited Plus was Unlimited Start | $56.00 | $84.00 | +$28.00",
    "Unlimited Start Feb 19 – Feb 28 | — | −$20.00 | −$20.00",
    "Cloud | $5.00 | — | −$5.00",
    "Hulu | $8.00 | $8.00 | same",
    "Not explained by any line | $0.00 | $1.00 | +$1.00",
  ]
  expect tab.texts(css(".foot > *")) == ["Whole bill", "$69.00", "$73.00", "+$4.00"]
}

test "a phone's totals stay whole when only the changes are shown" {
  tab = open_example()
  tab.resize(1280, 2000)
  tab.click("Side by side")
  totals: List<Text> = [
    "$55.23", "$105.09", "+$49.86", "$84.45", "$132.45", "+$48.00", "$44.12", "$44.11", "−$0.01",
    "$29.12", "$91.31", "+$62.19",
  ]
  expect tab.texts(css(".subtotal")) == totals and tab.count(css(".charge")) == 24
  tab.click("Only what changed")
  expect tab.texts(css(".subtotal")) == totals and tab.count(css(".charge")) == 14
}

test "a discount that moved is shown leaving one phone and reaching the other" {
  tab = explain("Ana 555-010-1111\nLoyalty -$5", "Bo 555-010-2222\nLoyalty -$5")
  tab.click("Side by side")
  expect tab.texts(css(".charge")) == ["Loyalty moved away", "Loyalty moved here"]
}
