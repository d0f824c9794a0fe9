import test_tabs { BrowserTab, css, open_tab }
import ../test_helpers/lines { dana, dated_upgrade, february, january, plus, start }
import ../test_helpers/visits {
  explain_danas, message, move_on, open_screen, paste_next, press, set_kind, standings,
}

with test_tabs

// Leaves $27.00 owed for the doubled days, and then $20.00 for a fee.
fn follow_the_days_and_a_fee() -> BrowserTab {
  tab = explain_danas(start, "{dated_upgrade}\nActivation fee $35.00")
  tab.click("Questionable: Activation fee, Dana")
  tab.click("See what to raise")
  tab.type("Promised: Activation fee, Dana, (555) 010-4417", "20")
  tab.type("Note: Activation fee, Dana, (555) 010-4417", "Ask for Pat")
  move_on(tab)
  tab
}

test "a follow-up that's let go stays in sight, but isn't copied, downloaded or printed" {
  set_time_limit(120s)
  tab = follow_the_days_and_a_fee()
  open_screen(tab, "To raise")
  press(tab, "Let it go")
  expect standings(tab) == ["$27.00 $0.00 $27.00 $0.00", "$20.00 $0.00 $0.00 $20.00"]
  expect tab.is_focused(css(".settled .standing"))
  expect tab.texts(css(".count, .at-stake")) == ["1", "At stake: $20.00."]
  tab.click("Download")
  expect tab.downloads().map(file => file.text()) == [message(tab)]
  expect message(tab).contains("1. Dana") and not message(tab).contains("Nov 20")
  tab.set_printing(true)
  expect tab.texts(css("li h2, button, .way")) == ["Activation fee"]

  tab.set_printing(false)
  press(tab, "Take it back")
  expect standings(tab) == ["$27.00 $0.00 $0.00 $27.00", "$20.00 $0.00 $0.00 $20.00"]
  expect message(tab).contains("Nov 20")
}

test "the next move drops what's settled, and carries the rest on with its note" {
  set_time_limit(120s)
  tab = follow_the_days_and_a_fee()
  paste_next(tab, "{january}\n{dana}\n{plus}")
  press(tab, "Let it go")
  move_on(tab)
  open_screen(tab, "To raise")
  expect tab.texts(css("li h2")) == ["Activation fee"]
  expect message(tab).contains("our bill of $139.00 for Dec 8 – Jan 7, 2027")
  expect message(tab).ends_with("Note: Ask for Pat\n")
}

test "Next bill gives what's still owed, apart from its forecast" {
  set_time_limit(120s)
  tab = follow_the_days_and_a_fee()
  paste_next(tab, "{january}\n{dana}\n{plus}")
  tab.click("Next bill")
  expect tab.texts(css("h1, .still-owed .entry > :last-child"))
    == ["The next bill should be about $65.00.", "$27.00", "$20.00", "$47.00"]

  open_screen(tab, "To raise")
  for place in [1, 2] { press(tab, "Let it go", place: place) }
  expect tab.texts(css("h1, .badge")) == ["Nothing to raise yet.", "Settled", "Settled"]
  tab.click("Next bill")
  expect tab.texts(css("h1, .still-owed")) == ["The next bill should be about $65.00."]
}

test "a plan's dated credit pays for its days without a press" {
  set_time_limit(120s)
  tab = explain_danas(start, dated_upgrade)
  move_on(tab)
  credited = "{january}\n{dana}\n{plus}\nUnlimited Start Nov 20 - Dec 7"
  paste_next(tab, "{credited} -$27.00")
  expect standings(tab) == ["$27.00 $27.00 $0.00 $0.00"]
  expect tab.texts(css("h1, .way")) == [
    "Nothing to raise yet.",
    "A credit for Unlimited Start paid $27.00. Dana, Nov 20 – Dec 7, −$27.00",
  ]

  paste_next(tab, "{credited} -$26.13")
  expect standings(tab) == ["$27.00 $26.13 $0.87 $0.00"] and tab.count(css(".standing button")) == 0

  paste_next(tab, "{credited} -$10.00")
  expect standings(tab) == ["$27.00 $10.00 $0.00 $17.00"]
  expect message(tab).contains("So far, $10.00 has been credited. Please credit the $17.00 that's")

  paste_next(
    tab,
    "{january}\n{dana}\n{plus}\nUnlimited Plus Jan 20 - Feb 7 -$39.84\nUnlimited Start Jan 20 - Feb 7 $27.58",
  )
  expect standings(tab) == ["$27.00 $0.00 $0.00 $27.00"]
  expect tab.texts(css(".standing button")) == ["Let it go"]
}

test "a plan's dated credit pays for a rise only once it's set to One-time, and pressed" {
  set_time_limit(120s)
  tab = explain_danas(start, "Unlimited Start $49.00")
  tab.click("Questionable: Unlimited Start costs more, Dana")
  move_on(tab)
  paste_next(tab, "{january}\n{dana}\n{start}\nUnlimited Start Dec 8 - Jan 7 -$4.00")
  expect standings(tab) == ["$4.00 $0.00 $0.00 $4.00"] and tab.count(css(".offer")) == 0

  set_kind(tab, "Unlimited Start, Dana · Dec 8 – Jan 7", :one_time)
  open_screen(tab, "To raise")
  press(tab, "This pays it")
  expect standings(tab) == ["$4.00 $4.00 $0.00 $0.00"] and tab.texts(css(".badge")) == ["Settled"]
  open_screen(tab, "Next bill")
  expect tab.texts(css("h1")) == ["The next bill should be about $45.00."]
}

const courtesy = "Courtesy credit -$30.00"

const discounted = "Previous balance $139.00\nPayment received -$139.00\n{january}\n{dana}\n{plus}\nLoyalty discount, monthly -$5.00"

fn expect_a_forecast_of_sixty(tab: BrowserTab) {
  tab.click("Next bill")
  expect tab.texts(css("h1")) == ["The next bill should be about $60.00."]
  open_screen(tab, "To raise")
}

test "a courtesy credit is shared out by pressing, and is owed again once it's deleted" {
  set_time_limit(120s)
  tab = follow_the_days_and_a_fee()
  paste_next(tab, "{discounted}\n{courtesy}")
  expect tab.texts(css(".at-stake")) == ["At stake: $47.00."]
  expect tab.texts(css(".offer span"))
    == List.filled(2, Text("Courtesy credit has $30.00 to use. Dana, −$30.00"))
  expect_a_forecast_of_sixty(tab)

  press(tab, "This pays it", place: 2)
  expect standings(tab) == ["$27.00 $0.00 $0.00 $27.00", "$20.00 $20.00 $0.00 $0.00"]
  press(tab, "This pays it")
  tab.reload()
  expect_a_forecast_of_sixty(tab)
  expect standings(tab) == ["$27.00 $10.00 $0.00 $17.00", "$20.00 $20.00 $0.00 $0.00"]
  expect message(tab).contains("credit the $17.00") and not message(tab).contains("Activation")

  paste_next(tab, discounted)
  expect tab.texts(css(".at-stake")) == ["At stake: $47.00."]
  expect_a_forecast_of_sixty(tab)
}

test "a press can be taken back, and a correction of its credit undoes it" {
  set_time_limit(120s)
  tab = follow_the_days_and_a_fee()
  paste_next(tab, "{discounted}\n{courtesy}")
  press(tab, "This pays it", place: 2)
  press(tab, "Take it back", place: 2)
  expect tab.texts(css(".at-stake")) == ["At stake: $47.00."]

  press(tab, "This pays it")
  paste_next(tab, "{discounted}\nLate fee $7.00\n{courtesy}")
  expect tab.texts(css(".at-stake")) == ["At stake: $20.00."]
  tab.click("Bills")
  tab.click("Check how this month's bill was read")
  tab.type("This month's bill: Courtesy credit, Dana", "discount")
  open_screen(tab, "To raise")
  expect tab.texts(css(".at-stake, .offer")) == ["At stake: $47.00."]
}

test "moving on makes what's paid final, and the next bill's credit is a new one" {
  set_time_limit(120s)
  tab = follow_the_days_and_a_fee()
  paste_next(tab, "{discounted}\n{courtesy}")
  for place in [2, 1] { press(tab, "This pays it", place: place) }
  move_on(tab)
  paste_next(tab, "{february}\n{dana}\n{plus}\n{courtesy}")
  expect standings(tab) == ["$27.00 $10.00 $0.00 $17.00"]
  press(tab, "This pays it")
  expect standings(tab) == ["$27.00 $27.00 $0.00 $0.00"]

  press(tab, "Take it back")
  press(tab, "Let it go")
  expect standings(tab) == ["$27.00 $10.00 $17.00 $0.00"]
    and not tab.is_visible("Copy as a message")
  press(tab, "Take it back")
  expect standings(tab) == ["$27.00 $10.00 $0.00 $17.00"] and tab.is_visible("Copy as a message")
}

test "two people in two tabs can't spend one credit twice" {
  set_time_limit(120s)
  first = follow_the_days_and_a_fee()
  paste_next(first, "{discounted}\n{courtesy}")
  second = open_tab("/")
  open_screen(second, "To raise")
  press(first, "This pays it")
  press(second, "This pays it", place: 2)
  for tab in [first, second] {
    expect standings(tab) == ["$27.00 $27.00 $0.00 $0.00", "$20.00 $3.00 $0.00 $17.00"]
  }
}

test "follow-ups, their credits and the gap from the forecast fit a phone" {
  set_time_limit(120s)
  tab = follow_the_days_and_a_fee()
  paste_next(tab, "{discounted}\n{courtesy}\nGoodwill{"x".repeat(60)} -$1,234,567.00")
  tab.resize(360, 740)
  for screen in ["Bills", "What changed", "Next bill", "To raise"] {
    open_screen(tab, screen)
    expect not tab.overflows_horizontally(css("html"))
  }

  expect tab.count(css(".offer")) == 4
  tab.run_random_steps(40)
}

test "a long list of credits begins with ten, and the rest are a press away" {
  set_time_limit(120s)
  tab = follow_the_days_and_a_fee()
  paste_next(tab, "{january}\n{dana}\n{plus}\n{"Courtesy credit -$1.00\n".repeat(11)}")
  expect tab.count(css(".offer")) == 20
  press(tab, "Show all 11 credits")
  expect tab.count(css(".offer")) == 21
}
