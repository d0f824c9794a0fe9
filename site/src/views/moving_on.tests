// Adding the next bill, and the follow-ups that it leaves.
import test_tabs { BrowserTab, css, open_blank_tab }
import ../test_helpers/lines { dana, dated_upgrade, january, plus, start }
import ../test_helpers/visits {
  explain_danas, message, move_on, open_example, open_screen, paste_next,
}

with test_tabs

const days_note = "Note: 18 days billed under two plans on Dana's phone, Dana, (555) 010-4417"

fn note_the_doubled_days() -> BrowserTab {
  tab = explain_danas(start, dated_upgrade)
  tab.click("See what to raise")
  tab.type(days_note, "Ref 4471")
  tab
}

test "moving on makes this month's bill last month's, and Undo brings everything back" {
  set_time_limit(120s)
  tab = note_the_doubled_days()
  tab.click("Bills")
  (novembers, decembers) = (tab.value("Last month's bill"), tab.value("This month's bill"))
  move_on(tab)
  expect tab.value("Last month's bill") == decembers and tab.value("This month's bill") == ""
  expect tab.is_focused("This month's bill") and not tab.is_visible("Add the next bill")
  open_screen(tab, "To raise")
  expect tab.texts(css("h1, .at-stake, .follow-up .stakes"))
    == ["1 thing to raise with the carrier", "At stake: $27.00.", "$27.00"]
  expect message(tab).starts_with("We have 1 question.\n\n1. Dana, (555) 010-4417\nFollowing up")

  tab.click("Undo")
  expect tab.count(css(".follow-up")) == 0 and tab.value(days_note) == "Ref 4471"
  tab.click("Bills")
  expect tab.value("Last month's bill") == novembers and tab.value("This month's bill") == decembers
}

test "the message names the bill that a follow-up is from, with its phone and its note" {
  set_time_limit(120s)
  tab = note_the_doubled_days()
  move_on(tab)
  paste_next(tab, "{january}\n{dana}\n{plus}")
  expected = """
    Our bill is $65.00, and the one before it was $104.00. We have 1 question.

    1. Dana, (555) 010-4417
    Following up on our bill of $104.00 for Dec 8 – Jan 7, 2027: Unlimited Start and Unlimited Plus were each billed for Nov 20 – Dec 7, with no matching credit. Please credit those days. That comes to about $27.00.
    Please credit the $27.00 that's still owed.
    Note: Ref 4471

    """
  expect message(tab) == expected
  tab.reload()
  open_screen(tab, "To raise")
  expect message(tab) == expected
}

test "a follow-up claims its promise, or else what was at stake without any monthly amount" {
  set_time_limit(120s)
  tab = open_example()
  tab.click("Questionable: TravelPass, 3 days, Marcus")
  tab.click("Questionable: Trade-in credit stopped early, Dana")
  tab.click("Questionable: Loyalty discount moved, Theo")
  tab.click("See what to raise")
  tab.type("Promised: TravelPass, 3 days, Marcus, (555) 010-8230", "50")
  expect tab.count(css(".questions > li")) == 4
  move_on(tab)
  open_screen(tab, "To raise")

  // The discount that moved had nothing at stake.
  expect tab.texts(css(".stakes, .at-stake")) == ["At stake: $84.67.", "$18.00", "$50.00", "$16.67"]
  expect message(tab)
    .contains("We were promised $50.00. Please credit the $50.00 that's still owed.")
}

test "the next bill's fee doesn't arrive with this one's mark, note or promise" {
  set_time_limit(120s)
  both = "{start}\nLate fee $7.00"
  (card, item) =
    ("Late fee is on both bills, Dana", "Late fee is on both bills, Dana, (555) 010-4417")
  tab = explain_danas(both, both)
  tab.click("Questionable: {card}")
  tab.click("See what to raise")
  tab.type("Note: {item}", "Paid on time")
  tab.type("Promised: {item}", "5")
  move_on(tab)
  paste_next(tab, "{january}\n{dana}\n{both}")
  expect tab.texts(css(".stakes")) == ["$5.00"]
  tab.click("What changed")
  tab.click("Questionable: {card}")
  tab.click("See what to raise")
  expect tab.texts(css(".stakes")) == ["$5.00", "$7.00"]
  expect tab.value("Note: {item}") == "" and tab.value("Promised: {item}") == ""
}

test "a line that isn't a plan stays so once its bill is last month's" {
  set_time_limit(120s)
  tab = explain_danas(start, "{start}\nUnlimited Cruise Dec 20 - Jan 7 $39.84")
  tab.click("Not a plan: Unlimited Cruise, Dana")
  move_on(tab)
  paste_next(tab, "{january}\n{dana}\n{start}")
  expect tab.texts(css("h1")) == ["Nothing to raise yet."]
}

test "with both boxes empty, no example replaces a follow-up, and Start over has its Undo" {
  set_time_limit(120s)
  tab = open_example()
  move_on(tab)
  expect tab.is_disabled("Example: A new line and a late fee")
  tab.type("Last month's bill", "")
  tab.reload()
  expect tab.is_disabled("Example: A new line and a late fee")
  open_screen(tab, "To raise")
  tab.click("Start over")
  expect not tab.is_disabled("Example: A new line and a late fee")
  tab.click("Undo")
  expect tab.is_visible("Explain the difference")
  open_screen(tab, "To raise")
  expect tab.texts(css(".at-stake")) == ["At stake: $18.00."]
}

test "work that was saved before there were follow-ups still opens" {
  set_time_limit(120s)
  tab = open_blank_tab()
  tab.store(
    :local,
    "work",
    `{"earlier":{"text":"Cloud $5","corrections":{}},"later":{"text":"Cloud $6","corrections":{}},`
      + `"marks":{"monthly||cloud|100":"questionable"},"notes":{"monthly||cloud|100":"Why?"},`
      + `"not_plans":[]}`,
  )
  tab.visit("/")
  tab.click("See what to raise")
  expect tab.texts(css(".at-stake")) == ["At stake: $1.00 now, then $1.00 a month."]
  expect tab.value(css(".questions textarea")) == "Why?"
}
