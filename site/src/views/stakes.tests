// What To raise says is at stake, and what's claimed once the next bill comes.
import test_tabs { css }
import ./visits { accounts, explain_danas, january, message, move_on, open_screen, paste_next }

with test_tabs

test "the carrier is asked for the rise and for this month's fee, while the cards show the difference" {
  set_time_limit(120s)
  tab = explain_danas(
    "Unlimited Start $55.00\nRoaming $30.00",
    earlier: "Unlimited Start Nov 28 - Dec 7 $15.00\nRoaming $50.00",
  )
  expect tab.texts(css(".change .amount")) == ["+$40.00", "−$20.00"]
  tab.click("Questionable: Unlimited Start costs more, Dana")
  tab.click("Questionable: Roaming, Dana")
  open_screen(tab, "To raise")
  expect tab.texts(css(".stakes")) == ["$10.00 now, then $10.00 a month", "$30.00"]

  move_on(tab)
  paste_next(tab, "{january}\nUnlimited Start $55.00")
  expect accounts(tab) == ["$10.00 $0.00 $0.00 $10.00", "$30.00 $0.00 $0.00 $30.00"]
  expect message(tab).contains("Please credit the $10.00 that's still owed.")
}
