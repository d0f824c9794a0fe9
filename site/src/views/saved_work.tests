// Work that uses every part of what's saved, and the text that an earlier page saved for it.
import test_tabs { BrowserTab, css, open_blank_tab }
import ../test_helpers/lines { dana, january, start }
import ../test_helpers/visits {
  explain_danas, message, move_on, open_screen, paste_next, press, set_kind, standings,
}

with test_tabs

fn do_the_work() -> BrowserTab {
  usual = "{start}\niPhone 16 payment plan $27.78"
  tab = explain_danas(start, "{usual}\nActivation fee $35.00")
  tab.click("Not a plan: iPhone 16 payment plan, Dana")
  tab.click("Questionable: Activation fee, Dana")
  open_screen(tab, "To raise")
  tab.type("Note: Activation fee, Dana, (555) 010-4417", "Second call")
  tab.type("Promised: Activation fee, Dana, (555) 010-4417", "30.00")

  move_on(tab)
  paste_next(tab, "{january}\n{dana}\n{usual}\nZing $6.00\nRoaming $12.00\nCourtesy credit -$10.00")
  set_kind(tab, "Zing, Dana", :add_on)
  open_screen(tab, "What changed")
  tab.click("Questionable: Roaming, Dana")
  open_screen(tab, "To raise")
  press(tab, "This pays it")
  tab
}

fn expect_its_answers(tab: BrowserTab) {
  open_screen(tab, "What changed")
  expect tab.texts(css(".overlap, .likely dd")) == ["$78.78"]
  open_screen(tab, "To raise")
  expect standings(tab) == ["$30.00 $10.00 $0.00 $20.00"]
  expect tab.texts(css(".at-stake, li h2")) == ["At stake: $32.00.", "Activation fee", "Roaming"]
  expect message(tab).contains("Please credit the $20.00 that's still owed.\nNote: Second call\n")
}

test "a choice, a note and a promise outlast a move, beside a new correction, mark and press" {
  set_time_limit(120s)
  expect_its_answers(do_the_work())
}

// Browsers hold text like this, so it's never to be brought up to date.
const saved = `{"earlier":{"text":"Billing period Dec 8, 2026 - Jan 7, 2027\nDana 555-010-4417\n`
  + `Unlimited Start $45.00\niPhone 16 payment plan $27.78\nActivation fee $35.00",`
  + `"corrections":{}},"later":{"text":"Billing period Jan 8 - Feb 7, 2027\nDana 555-010-4417\n`
  + `Unlimited Start $45.00\niPhone 16 payment plan $27.78\nZing $6.00\nRoaming $12.00\n`
  + `Courtesy credit -$10.00","corrections":{"(555) 010-4417|Zing|600|1":"add_on"}},`
  + `"marks":{"once|(555) 010-4417|roaming|1200":"questionable"},`
  + `"notes":{"follow-up|0":"Second call"},"not_plans":["(555) 010-4417|iphone 16 payment"],`
  + `"promises":{},"follow_ups":[{"title":"Activation fee","phone":"Dana, (555) 010-4417",`
  + `"words":"There's a one-time charge of $35.00 on Dana's phone for Activation fee. `
  + `What is it for, and can it be waived?","source":"bill of $107.78 for Dec 8 – Jan 7, 2027",`
  + `"claimed":3000,"is_promised":true,"paid":0,"paid_for_days":0,"given_up":0}],`
  + `"presses":[{"debt":0,"refund":"(555) 010-4417|Courtesy credit|-1000|one_time||1",`
  + `"amount":1000}],"past_lines":["20765|(555) 010-4417|Unlimited Start|4500",`
  + `"20795|(555) 010-4417|Unlimited Start|4500"],`
  + `"forecast":{"source":"Billing period Dec 8, 2026 - Jan 7, 2027\nDana 555-010-4417\n`
  + `Unlimited Start $45.00\niPhone 16 payment plan $27.78\nActivation fee $35.00",`
  + `"charges":[{"phone":"(555) 010-4417","name":"unlimited start","label":"Unlimited Start",`
  + `"amount":4500}]}}`

test "the same work opens with the same answers, as an earlier page saved it" {
  set_time_limit(120s)
  tab = open_blank_tab()
  tab.store(:local, "work", saved)
  tab.visit("/")
  expect tab.texts(css(".gap h2")) == ["This bill is $35.78 above the forecast of $45.00."]
  expect_its_answers(tab)
}
