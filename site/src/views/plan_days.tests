import test_tabs { BrowserTab, css }
import ../test_helpers/lines { plus, start }
import ../test_helpers/visits { explain, explain_danas, open_example, second_example }

with test_tabs

test "the phone with no credit is pointed out, and the one that got its credit isn't" {
  tab = open_example()
  expect tab.texts(css(".overlap h2")) == ["12 days billed under two plans on Zoe's phone"]
  expect tab.texts(css(".overlap .owed, .overlap .facts")) == [
    "About $18.00 too much",
    "Unlimited Start and Unlimited Plus were each billed for Nov 26 – Dec 7, with no matching credit.",
  ]
  expect tab.texts(css(".change .timeline .what")) == [
    "Unlimited Start Nov 8 – Dec 7, last bill",
    "Unlimited Start, credited Nov 20 – Dec 7, this bill",
    "Unlimited Plus Nov 20 – Dec 7, this bill",
    "Unlimited Plus Dec 8 – Jan 7, this bill",
  ]
}

test "plans that were billed end to end aren't pointed out" {
  tab = open_example(second_example)
  expect tab.count(css(".overlap")) == 0 and tab.count(css(".timeline")) == 2
}

// Together these cover 50 days, so each day is 2% of a lane.
const earlier = "Unlimited Start Feb 1 - Feb 28 $56"
const later = "Unlimited Plus Feb 19 - Feb 28 $30\nUnlimited Plus Mar 1 - Mar 22 $66"

test "the timeline draws each charge's days, with the doubled ones marked" {
  tab = explain(earlier, later)
  expect tab.attribute(css(".overlap li:nth-child(1) .billed"), "style") == "left: 0%; width: 56%;"
  expect tab.attribute(css(".overlap li:nth-child(1) .twice"), "style") == "left: 36%; width: 20%;"
  expect tab.attribute(css(".overlap li:nth-child(3) .billed"), "style") == "left: 56%; width: 44%;"
  expect tab.count(css(".twice")) == 2
}

test "a credit that's too small is called that, and is taken off what's owed" {
  tab = explain(earlier, "{later}\nUnlimited Start Feb 19 - Feb 28 -$5")
  expect tab.texts(css(".owed")) == ["About $15.00 too much"]
  expect tab.has_text(css(".facts"), "the credit for those days is too small")
}

fn with_two_credits(second: Str) -> BrowserTab {
  explain_danas(
    start,
    "Unlimited Start Nov 20 - Dec 7 -$13.50\nUnlimited Start Nov 20 - Dec 7 {second}\n"
      + "Unlimited Plus Nov 20 - Dec 7 $39.00\nUnlimited Plus Dec 8 - Jan 7 $65.00",
  )
}

test "a credit that comes in two halves leaves nothing to raise" {
  tab = with_two_credits("-$13.50")
  expect tab.texts(css(".likely dd, .owed")) == ["$65.00"]
  tab.click("See what to raise")
  expect tab.is_visible("Nothing to raise yet.")
}

test "two credits that are too small together are both taken off what's owed" {
  tab = with_two_credits("-$6.50")
  expect tab.texts(css(".overlap h2, .owed"))
    == ["18 days billed under two plans on Dana's phone", "About $7.00 too much"]
  expect tab.has_text(css(".facts"), "the credit for those days is too small")
}

test "two plans that were on both bills are pointed out though nothing changed" {
  plans = "Unlimited Start $50\nUnlimited Plus $70"
  tab = explain("Period Feb 1 - Feb 28\n{plans}", "Period Mar 1 - Mar 31\n{plans}")
  expect tab.is_visible("Nothing has changed.")
  expect tab.texts(css(".overlap h2, .owed"))
    == ["59 days billed under two plans on the account", "About $100.00 too much"]
}

test "a partial plan with no dates is pointed out as something that can't be checked" {
  tab = explain(
    "Period Feb 1 - Feb 28\nUnlimited Start $56",
    "Unlimited Plus (prorated) $30\nUnlimited Plus $84",
  )
  expect tab.texts(css(".caution")) == [
    "Unlimited Plus ($30.00) on the account has no dates, so its days may also have been billed under "
      + "another plan. There's no credit for an old plan. Add its dates to check.",
  ]
}

test "bills in the wrong order can be swapped" {
  tab = explain("Unlimited Mar 1 - Mar 31 $60", "Unlimited Feb 1 - Feb 28 $50")
  tab.click("Swap them")
  expect tab.texts(css("h1")) == ["This bill is $10.00 higher."] and tab.count(css(".caution")) == 0
}

test "a month that's missing between the bills is noticed" {
  tab = explain("Unlimited Jan 1 - Jan 31 $50", "Unlimited Mar 1 - Mar 31 $60")
  expect tab.texts(css(".caution"))
    == ["Nothing here covers Feb 1 – Feb 28, so a bill may be missing in between."]
}

test "a plan that began halfway through the month fills half of its lane" {
  tab = explain("Cloud $1", "Period Apr 1 - Apr 30\nCloud $1\nUnlimited Apr 16 - Apr 30 $30")
  expect tab.attribute(css(".timeline .billed"), "style") == "left: 50%; width: 50%;"
}

const early_change = "Unlimited Plus Nov 9 - Dec 7 $62.83\n{plus}"

test "a plan change on the cycle's second day is one change, with no day billed twice" {
  tab = explain_danas(start, "Unlimited Start Nov 9 - Dec 7 -$43.50\n{early_change}")
  expect tab.texts(css("h1, .change .words > p")) == [
    "This bill is $39.33 higher.",
    "It went from Unlimited Start at $45.00 a month to Unlimited Plus at $65.00 a month on Nov 9, "
      + "which is $20.00 more each month. Just this once, partial months add $19.33 to the difference.",
  ]
  expect tab.count(css(".overlap, .caution")) == 0
  tab.click("Next bill")
  expect tab.texts(css("h1, .period")) == ["The next bill should be about $65.00.", "Jan 8 – Feb 7"]
}

test "without its credit, a change on the second day is owed only the old plan's days" {
  tab = explain_danas(start, early_change)
  expect tab.texts(css(".overlap h2, .owed, .facts")) == [
    "29 days billed under two plans on Dana's phone",
    "About $43.50 too much",
    "Unlimited Start and Unlimited Plus were each billed for Nov 9 – Dec 7, with no matching credit.",
  ]
  expect tab.texts(css(".likely dd")) == ["$65.00"]
}
