import test_tabs { BrowserTab, css, open_tab }
import ../test_helpers/lines { start }
import ../test_helpers/visits { explain, explain_danas, open_example, second_example }

with test_tabs

test "days billed twice are on the list even when their plan change is expected" {
  tab = open_example()
  tab.click("Expected: Plan changed to Unlimited Plus, Zoe")
  tab.click("See what to raise")
  expect tab.texts(css("li h2")) == ["12 days billed under two plans on Zoe's phone"]
  expect tab.texts(css(".at-stake, .unmarked"))
    == ["At stake: $18.00.", "8 changes are still unmarked. Go through them"]
}

test "questioned changes join the list, and no dollar is asked for twice" {
  tab = open_example()
  tab.click("Questionable: Plan changed to Unlimited Plus, Zoe")
  tab.click("Questionable: TravelPass, 3 days, Marcus")
  tab.click("Questionable: Trade-in credit stopped early, Dana")
  expect tab.texts(css(".count")) == ["4"]
  tab.click("See what to raise")
  expect tab.texts(css(".stakes"))
    == ["$18.00", "$28.00 now, then $20.00 a month", "$36.00", "$16.67 now, then $16.67 a month"]
  expect tab.texts(css(".at-stake")) == ["At stake: $98.67 now, then $36.67 a month."]
}

test "the message has each question with its number and its note" {
  tab = open_example()
  tab.click("Questionable: Trade-in credit stopped early, Dana")
  tab.click("See what to raise")
  tab.type("Note: Trade-in credit stopped early, Dana, (555) 010-4417", "Promised at the store ")
  tab.reload()
  tab.click("See what to raise")
  tab.click("Copy as a message")
  expected = """
    Our bill is $372.96, and the one before it was $212.92. We have 2 questions.

    1. Zoe, (555) 010-6652
    Unlimited Start and Unlimited Plus were each billed for Nov 26 – Dec 7, with no matching credit. Please credit those days. That comes to about $18.00.

    2. Dana, (555) 010-4417
    Trade-in credit of $16.67 a month is gone from Dana's phone. It had 22 credits still to come, worth $366.74. Please restore it, and credit this month.
    Note: Promised at the store

    """
  expect tab.copied() == expected
  tab.click("Download")
  expect tab.downloads().map(file => file.text()) == [expected]
}

test "the remainder can be questioned too" {
  tab = open_example(second_example)
  tab.click("Questionable: Not explained by any line, Account")
  tab.click("See what to raise")
  expect tab.texts(css("blockquote"))
    == ["This month's total is $2.50 more than its lines add up to. What makes up the difference?"]
}

test "a fee that's on both bills has a card, and can be raised" {
  set_time_limit(120s)
  both = "{start}\nActivation fee $35.00"
  tab = explain_danas(both, both)
  expect tab.texts(css("h1, .likely dd, .change h3, .change .amount"))
    == ["Both bills come to the same amount.", "$45.00", "Activation fee is on both bills", "$0.00"]
  tab.click("Questionable: Activation fee is on both bills, Dana")
  tab.reload()
  expect tab.count(css(".change.questionable")) == 1
  tab.click("See what to raise")
  expect tab.texts(css("h1, .at-stake"))
    == ["1 thing to raise with the carrier", "At stake: $35.00."]
  tab.click("Copy as a message")
  expected = """
    Our bill is $80.00, and the one before it was $80.00. We have 1 question.

    1. Dana, (555) 010-4417
    Activation fee, a one-time charge of $35.00 on Dana's phone, was on both bills. Why was it charged again, and can this month's be refunded?

    """
  expect tab.copied() == expected
}

test "an empty list says how to fill it" {
  tab = explain("Cloud $5", "Cloud $6")
  tab.click("See what to raise")
  expect tab.is_visible("Nothing to raise yet.")
  tab.click("Go through them")
  tab.click("Expected: Cloud costs more, Account")
  tab.click("To raise")
  expect tab.is_visible("Nothing to raise.")
}

test "two people in two tabs keep each other's marks" {
  first = open_example()
  second = open_tab("/")
  first.click("Questionable: TravelPass, 3 days, Marcus")
  second.click("Questionable: Mobile Protect costs more, Marcus")
  first.click("See what to raise")
  expect first.texts(css(".stakes")) == ["$18.00", "$36.00", "$2.00 now, then $2.00 a month"]

  second.click("Start over")
  expect first.is_visible("Explain the difference")
}

fn expect_warning_on_both_screens(tab: BrowserTab, bill: Str, others: [Text] = []) {
  warning = "No plan was found for Dana's phone on {bill}, so its days couldn't be checked for "
    + "double billing. Under Bills, open “Check how {bill} was read”, and set each of the plan's "
    + "lines to Plan, including any for part of a month."
  for screen in ["What changed", "To raise"] {
    tab.click(css("[role=tab]", showing: screen))
    expect tab.texts(css(".caution")) == [warning] + others
  }
}

fn expect_eighteen_days_and_no_warning(tab: BrowserTab) {
  tab.click("What changed")
  expect tab.count(css(".caution")) == 0
  tab.click("See what to raise")
  expect tab.texts(css(".caution, li h2, .stakes"))
    == ["18 days billed under two plans on Dana's phone", "$27.00"]
}

test "an unfamiliar plan on last month's bill is warned of until it's corrected" {
  set_time_limit(120s)
  tab = explain_danas(
    "Experience More $45.00",
    "Experience Beyond Nov 20 - Dec 7 $39.00\nExperience Beyond Dec 8 - Jan 7 $65.00",
  )
  expect_warning_on_both_screens(tab, "last month's bill")
  tab.click("Bills")
  tab.click("Check how last month's bill was read")
  tab.type("Last month's bill: Experience More, Dana", "plan")
  expect_eighteen_days_and_no_warning(tab)
}

fn may_be_a_second_plan(line: Str) -> Text {
  "{line} on Dana's phone may be a second plan, so those days may have been billed twice. If it is "
    + "one, open “Check how this month's bill was read” under Bills, and set it to Plan."
}

const plan_with_netflix =
  "Unlimited Plus + Netflix Nov 20 - Dec 7 $39.00\nUnlimited Plus + Netflix Dec 8 - Jan 7 $65.00"

test "a plan that's taken for an add-on on this month's bill is warned of until it's corrected" {
  set_time_limit(120s)
  tab = explain_danas(start, plan_with_netflix)
  expect_warning_on_both_screens(tab, "this month's bill", others: [
    may_be_a_second_plan("Unlimited Plus + Netflix ($39.00 for Nov 20 – Dec 7)"),
  ])
  tab.click("Bills")
  tab.click("Check how this month's bill was read")
  for days in ["Nov 20 – Dec 7", "Dec 8 – Jan 7"] {
    tab.type("This month's bill: Unlimited Plus + Netflix, Dana · {days}", "plan")
  }

  expect_eighteen_days_and_no_warning(tab)
}

test "the warning that no plan was found isn't in the message for the carrier" {
  set_time_limit(120s)
  tab = explain_danas(start, plan_with_netflix)
  tab.click("Questionable: Unlimited Start is no longer billed, Dana")
  tab.click("See what to raise")
  expect tab.count(css(".caution")) == 2
  tab.click("Copy as a message")
  expected = """
    Our bill is $104.00, and the one before it was $45.00. We have 1 question.

    1. Dana, (555) 010-4417
    Unlimited Start is no longer billed on Dana's phone. Was it canceled, or will it be billed later?

    """
  expect tab.copied() == expected
}

const second_plan = "{start}\nPremium + Netflix Dec 20 - Jan 7 $39.84"

test "a second plan that's taken for an add-on is warned of until it's set to Plan" {
  set_time_limit(120s)
  tab = explain_danas(start, second_plan)
  warning = may_be_a_second_plan("Premium + Netflix ($39.84 for Dec 20 – Jan 7)")
  for screen in ["What changed", "To raise"] {
    tab.click(css("[role=tab]", showing: screen))
    expect tab.texts(css(".caution")) == [warning]
  }

  tab.click("Bills")
  tab.click("Check how this month's bill was read")
  tab.type("This month's bill: Premium + Netflix, Dana · Dec 20 – Jan 7", "plan")
  tab.click("What changed")
  expect tab.texts(css(".caution, .likely dd")) == ["$65.00"]
  tab.click("See what to raise")
  expect tab.texts(css(".caution, li h2, .stakes"))
    == ["19 days billed under two plans on Dana's phone", "$27.58"]
}

test "the warning of a second plan isn't copied, downloaded or printed" {
  set_time_limit(120s)
  tab = explain_danas(start, "{second_plan}\nLate fee $7.00")
  tab.click("Questionable: Late fee, Dana")
  tab.click("See what to raise")
  expect tab.count(css(".caution")) == 1
  tab.click("Copy as a message")
  tab.click("Download")
  expected = """
    Our bill is $91.84, and the one before it was $45.00. We have 1 question.

    1. Dana, (555) 010-4417
    There's a one-time charge of $7.00 on Dana's phone for Late fee. What is it for, and can it be waived?

    """
  expect tab.copied() == expected and tab.downloads().map(file => file.text()) == [expected]
  tab.set_printing(true)
  expect tab.texts(css(".caution, li h2")) == ["Late fee"]
}

test "an ordinary add-on's partial month brings no warning" {
  tab = explain_danas(start, "{start}\nMobile Protect Dec 20 - Jan 7 $10.42")
  expect tab.count(css(".caution")) == 0
}

test "correcting an unfamiliar plan doesn't make its credited days billed twice" {
  set_time_limit(120s)
  tab = explain_danas(
    "Experience More $45.00",
    "Experience More Nov 20 - Dec 7 -$27.00\nExperience Beyond Nov 20 - Dec 7 $39.00\n"
      + "Experience Beyond Dec 8 - Jan 7 $65.00",
  )
  tab.click("Bills")
  tab.click("Check how last month's bill was read")
  tab.type("Last month's bill: Experience More, Dana", "plan")
  tab.click("What changed")
  expect tab.texts(css(".caution, .overlap h2, .change h3"))
    == ["Plan changed to Experience Beyond"]
}

test "whatever keeps the days from being checked is said under To raise too" {
  set_time_limit(120s)
  for (earlier, later) in [
    ("Unlimited Start Nov 8 - Dec 7 $45", "Unlimited Plus (prorated) $39\nUnlimited Plus $65"),
    ("Unlimited Start $45", "Unlimited Start $45\nUnlimited Plus $65"),
    ("555-010-4417\nUnlimited Start Nov 8 - Dec 7 $45", "Unlimited Plus Nov 20 - Dec 7 $39"),
  ] {
    tab = explain(earlier, later)
    warnings = tab.texts(css(".caution"))
    tab.click("See what to raise")
    expect warnings.size == 1 and tab.texts(css(".caution")) == warnings
    tab.click("Start over")
  }
}
