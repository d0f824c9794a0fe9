import test_tabs { BrowserTab, css }
import ../test_helpers/lines { dana, dated_upgrade, january, plus, start }
import ../test_helpers/visits { explain_danas, move_on }

with test_tabs

fn gap_for(tab: BrowserTab, lines: Str) -> List<Text> {
  tab.click("Bills")
  tab.type("This month's bill", "{january}\n{dana}\n{lines}")
  tab.click("What changed")
  tab.texts(css(".gap h2, .gap li > *"))
}

test "after a move, What changed says how far the bill is from its forecast" {
  set_time_limit(120s)
  tab = explain_danas(start, dated_upgrade)
  expect tab.count(css(".gap")) == 0
  move_on(tab)
  expect gap_for(tab, plus) == ["This bill is just as forecast, at $65.00."]
  tab.reload()
  expect tab.texts(css(".gap h2")) == ["This bill is just as forecast, at $65.00."]
  expect gap_for(tab, "{plus}\nUnlimited Start Nov 20 - Dec 7 -$27.00")[0]
    == "This bill is $27.00 below the forecast of $65.00."
  expect gap_for(tab, "Unlimited Plus $66.00")[0]
    == "This bill is $1.00 above the forecast of $65.00."
}

test "the gap's parts add up to it, and it goes if last month's text is changed" {
  set_time_limit(120s)
  both = "{start}\nMobile Protect $17.00"
  tab = explain_danas(both, both)
  move_on(tab)
  expect gap_for(tab, "Unlimited Start $49.00\nLate fee $7.00\nTotal $58.50") == [
    "This bill is $3.50 below the forecast of $62.00.",
    "Unlimited Start Dana, $49.00 instead of $45.00",
    "+$4.00",
    "Mobile Protect Dana, missing",
    "−$17.00",
    "Late fee Dana, new",
    "+$7.00",
    "Not explained by any line Account",
    "+$2.50",
    "From the forecast",
    "−$3.50",
  ]
  tab.click("See what to raise")
  expect tab.count(css(".follow-up")) == 0

  tab.click("Bills")
  tab.type("Last month's bill", "{tab.value("Last month's bill")}\nThank you")
  tab.click("What changed")
  expect tab.texts(css("h1, .gap")) == ["This bill is $3.50 lower."]
}

test "a correction goes with its bill, and a mark doesn't" {
  set_time_limit(120s)
  tab = explain_danas(start, "Unlimited Start $49.00\nPRM SVC 8841 $9.99")
  tab.click("Expected: Unlimited Start costs more, Dana")
  tab.click("Next bill")
  tab.click("Count it as monthly: PRM SVC 8841, Dana")
  move_on(tab)
  expect gap_for(tab, "Unlimited Start $53.00")[0]
    == "This bill is $5.99 below the forecast of $58.99."
  expect tab.texts(css(".change:not(.expected) h3"))
    == ["Unlimited Start costs more", "PRM SVC 8841 is no longer billed"]
}

test "the forecast is the one that was shown, though its bill is now read differently" {
  set_time_limit(120s)
  tab = explain_danas(start, "{start}\nMobile Protect $17.00")
  expect tab.texts(css(".likely dd")) == ["$45.00"]
  move_on(tab)
  expect gap_for(tab, "{start}\nMobile Protect $17.00")[0]
    == "This bill is $17.00 above the forecast of $45.00."
}
