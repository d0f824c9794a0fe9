import test_tabs { css, open_tab }
import ./visits { explain, open_example, second_example }

with test_tabs

test "days billed twice are on the list even when their plan change is expected" {
  tab = open_example()
  tab.click("Expected: Plan changed to Unlimited Plus, Zoe")
  tab.click("See what to raise")
  expect tab.texts(css("li h2")) == ["12 days billed under two plans on Zoe's phone"]
  expect tab.texts(css(".at-stake, .unmarked"))
    == ["At stake: $18.00.", "8 changes are still unmarked. Go through them"]
}

test "questioned changes join the list, and no dollar is asked for twice" {
  tab = open_example()
  tab.click("Questionable: Plan changed to Unlimited Plus, Zoe")
  tab.click("Questionable: TravelPass, 3 days, Marcus")
  tab.click("Questionable: Trade-in credit stopped early, Dana")
  expect tab.texts(css(".count")) == ["4"]
  tab.click("See what to raise")
  expect tab.texts(css(".stakes"))
    == ["$18.00", "$28.00 now, then $20.00 a month", "$36.00", "$16.67 now, then $16.67 a month"]
  expect tab.texts(css(".at-stake")) == ["At stake: $98.67 now, then $36.67 a month."]
}

test "the message has each question with its number and its note" {
  tab = open_example()
  tab.click("Questionable: Trade-in credit stopped early, Dana")
  tab.click("See what to raise")
  tab.type("Note: Trade-in credit stopped early, Dana, (555) 010-4417", "Promised at the store ")
  tab.reload()
  tab.click("See what to raise")
  tab.click("Copy as a message")
  expected = """
    Our bill is $372.96, and the one before it was $212.92. We have 2 questions.

    1. Zoe, (555) 010-6652
    Unlimited Start and Unlimited Plus were each billed for Nov 26 – Dec 7, with no matching credit. Please credit those days. That comes to about $18.00.

    2. Dana, (555) 010-4417
    Trade-in credit of $16.67 a month is gone from Dana's phone. It had 22 credits still to come, worth $366.74. Please restore it, and credit this month.
    Note: Promised at the store

    """
  expect tab.copied() == expected
  tab.click("Download")
  expect tab.downloads().size == 1
}

test "the remainder can be questioned too" {
  tab = open_example(second_example)
  tab.click("Questionable: Not explained by any line, Account")
  tab.click("See what to raise")
  expect tab.texts(css("blockquote"))
    == ["This month's total is $2.50 more than its lines add up to. What makes up the difference?"]
}

test "an empty list says how to fill it" {
  tab = explain("Cloud $5", "Cloud $6")
  tab.click("See what to raise")
  expect tab.is_visible("Nothing to raise yet.")
  tab.click("Go through them")
  tab.click("Expected: Cloud costs more, Account")
  tab.click("To raise")
  expect tab.is_visible("Nothing to raise.")
}

test "two people in two tabs keep each other's marks" {
  first = open_example()
  second = open_tab("/")
  first.click("Questionable: TravelPass, 3 days, Marcus")
  second.click("Questionable: Mobile Protect costs more, Marcus")
  first.click("See what to raise")
  expect first.texts(css(".stakes")) == ["$18.00", "$36.00", "$2.00 now, then $2.00 a month"]

  second.click("Start over")
  expect first.is_visible("Explain the difference")
}
