// Doubled days that are followed up while last month's bill still shows them.
import test_tabs { BrowserTab, css, wait }
import ../test_helpers/lines { dana, dated_upgrade, february, january, new_plan, plus, start }
import ../test_helpers/visits {
  explain, explain_danas, message, move_on, paste_next, press, standings,
}

with test_tabs

const nineteen_days = "Unlimited Start Dec 8 - Jan 7 $45.00\n{new_plan}"

fn follow_nineteen_days() -> BrowserTab {
  tab = explain_danas(start, nineteen_days)
  move_on(tab)
  tab
}

fn expect_them_once(tab: BrowserTab, at_stake: Str) {
  tab.click("What changed")
  expect tab.texts(css(".overlap h2")) == ["19 days billed under two plans on Dana's phone"]
  tab.click("See what to raise")
  expect tab.texts(css("h1, .at-stake"))
    == ["1 thing to raise with the carrier", "At stake: {at_stake}."]
  expect message(tab).count("Dec 20 – Jan 7") == 1 and message(tab).contains(at_stake)
}

test "days that the bills still show are asked for once, less what's been paid" {
  set_time_limit(120s)
  tab = follow_nineteen_days()
  paste_next(tab, "{january}\n{dana}\n{plus}")
  expect_them_once(tab, "$27.58")
  paste_next(tab, "{january}\n{dana}\n{plus}\nCourtesy credit -$10.00")
  press(tab, "This pays it")
  expect_them_once(tab, "$17.58")
  paste_next(tab, "{january}\n{dana}\n{plus}\nUnlimited Start Dec 20 - Jan 7 -$10.00")
  expect_them_once(tab, "$17.58")
}

test "they stay in the message when they're let go or paid by another credit, until credits match" {
  set_time_limit(120s)
  tab = follow_nineteen_days()
  paste_next(tab, "{january}\n{dana}\n{plus}\nCourtesy credit -$30.00")
  for button in ["Let it go", "This pays it"] {
    press(tab, button)
    expect_them_once(tab, "$0.00")
    press(tab, "Take it back")
  }

  paste_next(tab, "{january}\n{dana}\n{plus}\nUnlimited Start Dec 20 - Jan 7 -$27.58")
  expect tab.texts(css("h1")) == ["Nothing to raise yet."]
}

test "days that go on being doubled are added to those that are followed" {
  set_time_limit(120s)
  tab = follow_nineteen_days()
  paste_next(tab, "{january}\n{dana}\n{plus}\n{start}")
  expect tab.texts(css(".at-stake, .stakes")) == ["At stake: $72.58.", "$27.58", "$45.00"]
  expect ["Dec 20 – Jan 7", "Jan 8 – Feb 7"].map(days => message(tab).count(days)) == [1, 1]
  tab.click("What changed")
  expect tab.texts(css(".overlap h2")) == ["50 days billed under two plans on Dana's phone"]

  move_on(tab)
  paste_next(tab, "{february}\n{dana}\n{plus}")
  expect standings(tab) == ["$27.58 $0.00 $0.00 $27.58", "$45.00 $0.00 $0.00 $45.00"]
  expect tab.texts(css("h1, .at-stake"))
    == ["2 things to raise with the carrier", "At stake: $72.58."]
}

test "a promise stands for the days that it was made for" {
  set_time_limit(120s)
  tab = explain_danas(start, nineteen_days)
  tab.click("See what to raise")
  tab.type(css(".promised input"), "20")
  move_on(tab)
  paste_next(tab, "{january}\n{dana}\n{plus}")
  expect_them_once(tab, "$20.00")
}

test "a new charge for days that are followed isn't hidden by their follow-up" {
  set_time_limit(120s)
  tab = explain_danas(start, dated_upgrade)
  move_on(tab)
  paste_next(tab, "{january}\n{dana}\n{plus}\nUnlimited Plus Nov 20 - Dec 7 $39.00")
  expect tab.texts(css(".at-stake, .stakes")) == ["At stake: $66.00.", "$27.00", "$39.00"]
  expect message(tab).contains("once more. Please credit that, which adds about $39.00.")
}

test "an old bill that's pasted again or swapped back neither pays nor bills a second time" {
  set_time_limit(120s)
  tab = explain_danas(start, nineteen_days)
  tab.click("Bills")
  (novembers, decembers) = (tab.value("Last month's bill"), tab.value("This month's bill"))
  move_on(tab)
  credited =
    "{january}\n{dana}\n{plus}\nUnlimited Start Dec 20 - Jan 7 -$10.00\nCourtesy credit -$5.00"
  paste_next(tab, credited)
  press(tab, "This pays it")
  move_on(tab)
  unchanged: List<Text> = ["$27.58 $15.00 $0.00 $12.58"]
  for text in [credited, "Page 1\n{credited}", decembers] {
    paste_next(tab, text)
    expect standings(tab) == unchanged and tab.count(css(".offer")) == 0
  }

  tab.click("What changed")
  tab.click("Swap them")
  tab.click("See what to raise")
  expect standings(tab) == unchanged
    and tab.texts(css(".at-stake, .offer")) == ["At stake: $12.58."]

  tab.click("Bills")
  tab.type("Last month's bill", novembers)
  paste_next(tab, decembers)
  expect_them_once(tab, "$12.58")
}

test "a doubled month is asked for once though the bills give no dates, and the next is new" {
  set_time_limit(120s)
  tab = explain("Unlimited $50", "Unlimited $50\nUnlimited $50")
  move_on(tab)
  paste_next(tab, "Unlimited $50")
  expect tab.texts(css(".at-stake, .stakes")) == ["At stake: $50.00.", "$50.00"]
  expect message(tab).contains("Following up on our earlier bill of $100.00:")

  wait(72h)
  tab.reload()
  paste_next(tab, "{january}\nUnlimited $50\nUnlimited Dec 8 - Jan 7 -$20")
  expect tab.texts(css(".at-stake, .stakes")) == ["At stake: $30.00.", "$30.00"]
  paste_next(tab, "Unlimited $40\nUnlimited $40")
  expect tab.texts(css(".at-stake, .stakes")) == ["At stake: $90.00.", "$50.00", "$40.00"]

  move_on(tab)
  paste_next(tab, "Unlimited $40")
  expect tab.texts(css(".at-stake, .stakes")) == ["At stake: $90.00.", "$50.00", "$40.00"]
}
