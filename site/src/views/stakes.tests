// What To raise says is at stake, and what's claimed once the next bill comes.
import test_tabs { css }
import ../test_helpers/lines { dana, january, plus, start }
import ../test_helpers/visits {
  cards, explain_danas, message, move_on, open_screen, paste_next, standings,
}

with test_tabs

test "the carrier is asked for the rise and for this month's fee, while the cards show the difference" {
  set_time_limit(120s)
  tab = explain_danas(
    "Unlimited Start Nov 28 - Dec 7 $15.00\nRoaming $50.00",
    "Unlimited Start $55.00\nRoaming $30.00",
  )
  expect tab.texts(css(".change .amount")) == ["+$40.00", "−$20.00"]
  tab.click("Questionable: Unlimited Start costs more, Dana")
  tab.click("Questionable: Roaming, Dana")
  open_screen(tab, "To raise")
  expect tab.texts(css(".stakes")) == ["$10.00 now, then $10.00 a month", "$30.00"]

  move_on(tab)
  paste_next(tab, "{january}\n{dana}\nUnlimited Start $55.00")
  expect standings(tab) == ["$10.00 $0.00 $0.00 $10.00", "$30.00 $0.00 $0.00 $30.00"]
  expect message(tab).contains("Please credit the $10.00 that's still owed.")
}

test "a second plan's item leaves out its doubled days, which have their own" {
  set_time_limit(120s)
  tab = explain_danas(start, "{start}\n{plus}")
  expect cards(tab) == ["Dana: A second plan was added +$65.00"]
  tab.click("Questionable: A second plan was added, Dana")
  open_screen(tab, "To raise")
  expect tab.texts(css("li h2, .stakes")) == [
    "31 days billed under two plans on Dana's phone",
    "$45.00",
    "A second plan was added",
    "$20.00 now, then $65.00 a month",
  ]
}

test "of changes that cancel out, only the one that costs more is at stake" {
  set_time_limit(120s)
  tab = explain_danas(
    "{start}\nCloud storage $6.00\nLoyalty discount -$5.00",
    "Unlimited Start $40.00\nCloud storage Plus $6.00\nLoyalty discount -$10.00\n"
      + "Mobile Protect $10.00/mo",
  )
  expect tab.texts(css(".explanation, .likely dd")) == ["The changes cancel out.", "$46.00"]
  expect cards(tab) == [
    "Dana: New monthly charge: Mobile Protect +$10.00",
    "Dana: Cloud storage Plus has a new name $0.00",
    "Dana: Unlimited Start costs less −$5.00",
    "Dana: Loyalty discount grew −$5.00",
  ]
  for title in tab.texts(css(".change h3")) { tab.click("Questionable: {title}, Dana") }
  open_screen(tab, "To raise")
  expect tab.texts(css("h1, .at-stake"))
    == ["4 things to raise with the carrier", "At stake: $10.00 now, then $10.00 a month."]
}

test "after a partial month, a price has risen only if it's over a ninth above the estimate" {
  set_time_limit(120s)
  (price, title, at_stake) = each(
    ("$50.00", "Unlimited Start was billed for different days", "$35.00"),
    ("$50.01", "Unlimited Start costs more", "$5.01 now, then $5.01 a month"),
  )
  tab = explain_danas("Unlimited Start Nov 28 - Dec 7 $15.00", "Unlimited Start {price}")
  expect tab.texts(css(".change h3")) == [title]
  tab.click("Questionable: {title}, Dana")
  open_screen(tab, "To raise")
  expect tab.texts(css(".stakes")) == [at_stake]
}
