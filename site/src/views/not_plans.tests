// Lines that have a plan's words, and that the family says aren't plans.
import test_tabs { BrowserTab, css }
import ../reading/sides { Side }
import ../test_helpers/lines { start }
import ../test_helpers/visits { explain_danas }

with test_tabs

// Each overlap with what's owed for it, and then the next bill.
fn findings(tab: BrowserTab) -> List<Text> {
  tab.click("What changed")
  tab.texts(css(".overlap h2, .owed")) + tab.texts(css(".likely dd"))
}

const with_payments = "{start}\niPhone 16 payment plan $27.78"

const all_doubled: List<Text> = [
  "61 days billed under two plans on Dana's phone",
  "About $55.56 too much",
  "$72.78",
]

test "one press takes a payment plan out of the days billed twice, even after a reload" {
  set_time_limit(120s)
  tab = explain_danas(with_payments, with_payments)
  expect findings(tab) == all_doubled
  expect tab.texts(css(".overlap button")) == ["Not a plan", "Not a plan"]
  tab.click("Not a plan: iPhone 16 payment plan, Dana")
  for _ in 0..2 {
    expect findings(tab) == ["$72.78"]
    tab.click("To raise")
    expect tab.texts(css("h1, .caution, .hint")) == ["Nothing to raise."]
    tab.reload()
  }
}

test "To raise says where the button is, but not to the carrier" {
  set_time_limit(120s)
  tab = explain_danas(with_payments, with_payments)
  tab.click("See what to raise")
  expect tab.has_text(css(".hint"), "press “Not a plan” beside it under What changed")
  tab.click("Copy as a message")
  expected = """
    Our bill is $72.78, and the one before it was $72.78. We have 1 question.

    1. Dana, (555) 010-4417
    Unlimited Start and iPhone 16 payment plan were each billed for Nov 8 – Jan 7, with no matching credit. Please credit those days. That comes to about $55.56.

    """
  expect tab.copied() == expected
}

test "setting either bill's line to Plan takes the choice back" {
  set_time_limit(120s)
  side = each(Side.earlier, Side.later)
  tab = explain_danas(with_payments, with_payments)
  tab.click("Not a plan: iPhone 16 payment plan, Dana")
  tab.click("Bills")
  tab.click("Check how {side.title.lower_ascii()} was read")
  picker = "{side.title}: iPhone 16 payment plan, Dana"
  expect tab.value(picker) == "add_on"
  tab.type(picker, "plan")
  expect findings(tab) == all_doubled
}

test "a fee that isn't a plan leaves the forecast, and the days that were billed twice stay" {
  set_time_limit(120s)
  tab = explain_danas(
    start,
    "Plan change charge $15.00\nUnlimited Plus Nov 20 - Dec 7 $39.00\n"
      + "Unlimited Plus Dec 8 - Jan 7 $65.00",
  )
  tab.click("Not a plan: Plan change charge, Dana")
  expect findings(tab)
    == ["18 days billed under two plans on Dana's phone", "About $27.00 too much", "$65.00"]
  expect tab.has_text(css(".facts"), "Nov 20 – Dec 7")
  tab.click("Next bill")
  tab.click("Count it as monthly: Plan change charge, Dana")
  expect tab.texts(css("h1")) == ["The next bill should be about $80.00."]
}

test "the button also overrules a line that was corrected to Plan, which can be set so again" {
  set_time_limit(120s)
  tab = explain_danas(start, "{start}\nZing $9.00")
  for _ in 0..2 {
    tab.click("Bills")
    tab.click("Check how this month's bill was read")
    tab.type("This month's bill: Zing, Dana", "plan")
    expect findings(tab).size == 3
    tab.click("Not a plan: Zing, Dana")
    expect findings(tab) == ["$45.00"]
  }
}
