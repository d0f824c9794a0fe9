// Bills that come with more than their charges, as they do when a whole PDF's text is pasted.
import test_tabs { BrowserTab, css }
import ../test_helpers/lines { dana, december, new_plan, november, start }
import ../test_helpers/visits {
  cards, explain, explain_danas, explain_dated, open_screen, set_kind,
}

with test_tabs

test "last month's payment isn't taken off the next bill" {
  set_time_limit(120s)
  summary = "Previous balance $45.00\nPayments and credits -$45.00\n{dana}"
  tab = explain_dated(
    "{summary}\n{start}\nTotal due $45.00",
    "{summary}\nUnlimited Start $49.00\nTotal due $49.00",
  )
  expect tab.texts(css("h1, .caution, .likely dd")) == ["This bill is $4.00 higher.", "$49.00"]
}

fn expect_the_change(tab: BrowserTab) {
  open_screen(tab, "To raise")
  expect tab.texts(css(".caution, li h2, .stakes"))
    == ["19 days billed under two plans on Dana's phone", "$27.58"]
  open_screen(tab, "Next bill")
  expect tab.texts(css("h1, .period")) == ["The next bill should be about $65.00.", "Jan 8 – Feb 7"]
}

test "a page number doesn't keep doubled days off the list" {
  set_time_limit(120s)
  expect_the_change(
    explain_danas("{start}\nTotal due $45.00", "{start}\n{new_plan}\n1 of 2\nTotal due $84.84")
  )
}

test "nor do the previous bill's dates" {
  set_time_limit(120s)
  expect_the_change(
    explain(
      "Previous bill Oct 8 - Nov 7, 2026\n{november}\n{dana}\n{start}",
      "Previous bill Nov 8 - Dec 7, 2026\n{december}\n{dana}\n{start}\n{new_plan}",
    )
  )
}

test "a date, a page number and a payment's number are told apart on one bill" {
  set_time_limit(120s)
  (balance, pixel) = ("Previous balance $75.00", "Pixel 9 payment $30.00")
  tab = explain_dated(
    "{balance}\nAutoPay 11/24 -$75.00\n{dana}\n{start}\n{pixel}\n11/24\nTotal due $75.00",
    "{balance}\nAutoPay 12/24 -$75.00\n1 of 2\n{dana}\n{start}\n"
      + "Experience Beyond Dec 20 - Jan 7 $39.84\n2 of 2\n{pixel}\n12/24\nTotal due $114.84",
  )
  expect cards(tab) == ["Dana: Plan changed to Experience Beyond +$39.84"]
  expect tab.texts(css(".overlap h2, .owed"))
    == ["19 days billed under two plans on Dana's phone", "About $27.58 too much"]
  open_screen(tab, "Next bill")
  expect tab.texts(css("h1")) == ["The next bill should be about $95.00."]
  expect tab.is_visible("Pixel 9 payment, 13 of 24")
}

test "a plan and a fee that were read as taxes can be corrected, with a page number between them" {
  set_time_limit(120s)
  tab = explain_danas(
    start,
    "{start}\nUnlimited Plus (tax inclusive) Dec 20 - Jan 7 $39.84\n1 of 2\n"
      + "Device recovery fee $650.00",
  )
  set_kind(tab, "Unlimited Plus (tax inclusive), Dana · Dec 20 – Jan 7", :plan)
  set_kind(tab, "Device recovery fee, Dana", :one_time)
  open_screen(tab, "What changed")
  tab.click("Questionable: Device recovery fee, Dana")
  open_screen(tab, "To raise")
  expect tab.texts(css("li h2, .stakes")) == [
    "19 days billed under two plans on Dana's phone",
    "$27.58",
    "Device recovery fee",
    "$650.00",
  ]
  open_screen(tab, "Next bill")
  expect tab.texts(css("h1")) == ["The next bill should be about $65.00."]
}
