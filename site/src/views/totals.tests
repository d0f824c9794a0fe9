// Bills that repeat their own sums, and bills whose charges don't match their totals.
import test_tabs { BrowserTab, css, open_tab }
import ../test_helpers/lines { dana, plus, start }
import ../test_helpers/visits { explain_dated, open_example, second_example }

with test_tabs

const danas = "{start}\nMobile Protect $17.00"
const sams = "{plus}\nState tax $3.00"

fn details(extra: Str = "") -> Text {
  "Dana Reyes 555-010-4417\n{danas}\n{extra}\nSam Reyes 555-010-1111\n{sams}"
}

fn expect_forecast_with_no_warning(tab: BrowserTab, amount: Str) {
  tab.click("What changed")
  expect tab.texts(css(".caution, .overlap h2, .likely dd")) == [amount]
  tab.click("Next bill")
  expect tab.texts(css(".caution, h1")) == ["The next bill should be about {amount}."]
}

const sums_beside_names = "Dana Reyes $62.00\niPhone 15\n555-010-4417\n{danas}\n"
  + "Sam Reyes $68.00\nPixel 8\n555-010-1111\n{sams}\nTotal due $130.00"

test "the sum beside each name isn't a charge" {
  set_time_limit(120s)
  tab = explain_dated(sums_beside_names, sums_beside_names)
  expect_forecast_with_no_warning(tab, "$130.00")
  tab.click("Bills")
  expect tab.texts(css(".tally"))
    == List.filled(2, "Found 4 charges, matching the total of $130.00.")
}

test "a sum shows as Not a charge, and correcting it leaves the others alone" {
  set_time_limit(120s)
  tab = explain_dated(sums_beside_names, sums_beside_names)
  tab.click("Bills")
  tab.click("Check how this month's bill was read")
  picker = "This month's bill: Dana Reyes, Account"
  expect tab.value(picker) == "not_a_charge"
  tab.type(picker, "add_on")
  expect tab.texts(css(".pane-later .tally"))
    == ["Found 5 charges for $192.00. The total of $130.00 is $62.00 less."]
  tab.type(picker, "not_a_charge")
  expect tab.texts(css(".pane-later .tally")) == ["Found 4 charges, matching the total of $130.00."]
}

fn expect_only_a_late_fee(earlier_top: Str, later_top: Str) {
  tab = explain_dated(
    "{earlier_top}\n{details()}",
    "{later_top}\n{details(extra: "Late fee $7.00")}",
  )
  expect tab.texts(css("h1, .change h3, .change .amount"))
    == ["This bill is $7.00 higher.", "Late fee", "+$7.00"]
  expect_forecast_with_no_warning(tab, "$130.00")
}

test "a person's sum that changes in a summary is no change of its own" {
  set_time_limit(120s)
  expect_only_a_late_fee(
    "Bill summary\nDana Reyes $62.00\nSam Reyes $68.00\nTotal due $130.00",
    "Bill summary\nDana Reyes $69.00\nSam Reyes $68.00\nTotal due $137.00",
  )
}

test "nor is the whole bill's sum" {
  set_time_limit(120s)
  expect_only_a_late_fee(
    "Wireless $130.00\nTotal due $130.00",
    "Wireless $137.00\nTotal due $137.00",
  )
}

test "a charge that only happens to equal a phone's sum is still a charge" {
  set_time_limit(120s)
  bill = "Family Locator $62.00\n{details()}\nTotal due $192.00"
  expect_forecast_with_no_warning(explain_dated(bill, bill), "$192.00")
}

test "a sum that was left out by hand can be made a charge again" {
  set_time_limit(120s)
  tab = explain_dated(details(), "Rewards $9.00\nZing $62.00\n{details()}\nTotal due $130.00")
  tab.click("Bills")
  tab.click("Check how this month's bill was read")
  tab.type("This month's bill: Zing, Account", "not_a_charge")
  tab.type("This month's bill: Rewards, Account", "not_a_charge")
  tab.type("This month's bill: Zing, Account", "unclear")
  expect tab.texts(css(".pane-later .tally"))
    == ["Found 5 charges for $192.00. The total of $130.00 is $62.00 less."]
}

fn expect_on_both_screens(tab: BrowserTab, warnings: [Text]) {
  for screen in ["What changed", "Next bill"] {
    tab.click(screen)
    expect tab.texts(css(".caution")) == warnings
  }
}

fn mismatch(charges: Str, total: Str) -> Text {
  "This month's charges come to {charges}, but its total is {total}, so the forecast may be off. "
    + "Under Bills, open “Check how this month's bill was read”."
}

test "both screens warn that the forecast may be off, until the charges match the total" {
  set_time_limit(120s)
  bill = "{dana}\n{danas}\nTotal due $82.00"
  tab = explain_dated(bill, bill)
  expect_on_both_screens(tab, [mismatch("$62.00", "$82.00")])
  expect tab.texts(css("h1")) == ["The next bill should be about $62.00."]

  tab.click("Bills")
  for side in ["Last month's bill", "This month's bill"] {
    tab.type(side, tab.value(side).replace("Total due", "Cloud storage $20.00\nTotal due"))
  }

  expect_forecast_with_no_warning(tab, "$82.00")
}

test "the second example has the warning, and the first doesn't" {
  set_time_limit(120s)
  expect_on_both_screens(open_example(second_example), [mismatch("$231.72", "$234.22")])
  open_tab("/").click("Start over")
  expect_on_both_screens(open_example(), [])
}
