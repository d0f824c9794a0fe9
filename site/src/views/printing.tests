// What's on the paper when the list for the carrier is printed.
import test_tabs { css }
import ../test_helpers/lines { start }
import ../test_helpers/visits { explain_danas, open_example }

with test_tabs

test "the printout has every question with its phone, its amount and its note, and nothing else" {
  set_time_limit(120s)
  tab = open_example()
  tab.click("Expected: Plan changed to Unlimited Plus, Zoe")
  tab.click("Questionable: TravelPass, 3 days, Marcus")
  tab.click("See what to raise")
  tab.type("Note: TravelPass, 3 days, Marcus, (555) 010-8230", "He was at home")
  for_the_family = css("button, .hint, .unmarked, .masthead")
  expect tab.texts(css(".hint, .unmarked, .masthead, .actions")).size == 4

  tab.set_printing(true)
  expect tab.texts(for_the_family) == []
  expect tab.texts(css("h1, h2, p, b, blockquote")) == [
    "2 things to raise with the carrier",
    "At stake: $54.00.",
    "12 days billed under two plans on Zoe's phone",
    "$18.00",
    "Zoe, (555) 010-6652 · Days billed twice are always listed.",
    "Unlimited Start and Unlimited Plus were each billed for Nov 26 – Dec 7, with no matching "
      + "credit. Please credit those days. That comes to about $18.00.",
    "TravelPass, 3 days",
    "$36.00",
    "Marcus, (555) 010-8230",
    "There's a one-time charge of $36.00 on Marcus's phone for TravelPass, 3 days. "
      + "What is it for, and can it be waived?",
  ]
  expect tab.screen().contains("He was at home")
}

test "a long note isn't cut off on paper" {
  set_time_limit(120s)
  tab = open_example()
  tab.click("See what to raise")
  tab.set_printing(true)
  one_line = tab.bounding_box(css("textarea")).height
  tab.set_printing(false)
  tab.paste(css("textarea"), "Called again.\n".repeat(30))
  tab.set_printing(true)

  // A line of text is at least 14 pixels tall.
  expect tab.bounding_box(css("textarea")).height >= one_line + 29.0 * 14.0
}

test "the warnings that no plan was found and that an add-on may be one aren't printed" {
  set_time_limit(120s)
  tab = explain_danas(
    start,
    "Unlimited Plus + Netflix Nov 20 - Dec 7 $39.00\nUnlimited Plus + Netflix $65.00",
  )
  tab.click("Questionable: Unlimited Start is no longer billed, Dana")
  tab.click("See what to raise")
  expect tab.texts(css(".caution")).size == 2
  tab.set_printing(true)
  expect tab.texts(css(".caution, li h2")) == ["Unlimited Start is no longer billed"]
}

test "a printout of What changed has the doubled days, without the buttons that doubt them" {
  set_time_limit(120s)
  tab = open_example()
  expect tab.texts(css(".doubt button")) == ["Not a plan", "Not a plan"]
  tab.set_printing(true)
  expect tab.texts(css(".overlap h2, .doubts")) == ["12 days billed under two plans on Zoe's phone"]
}

test "a printout has each person's bar, without the switch" {
  set_time_limit(120s)
  tab = open_example()
  tab.click("By person")
  expect tab.texts(css(".by-person")) == ["By person"]
  tab.set_printing(true)
  expect tab.texts(css(".by-person, .person b")) == ["Zoe", "Dana", "Marcus", "Theo"]
}
