import test_tabs { BrowserTab, css }
import ../test_helpers/lines { start }
import ../test_helpers/visits { explain_danas }

with test_tabs

const field = "Promised: Activation fee, Dana, (555) 010-4417"
const refusal = "Enter an amount above $0.00, or leave it empty."

fn raise_a_fee() -> BrowserTab {
  tab = explain_danas(start, "{start}\nActivation fee $35.00")
  tab.click("Questionable: Activation fee, Dana")
  tab.click("See what to raise")
  tab
}

fn saved_promise(tab: BrowserTab) -> Text {
  tab.reload()
  tab.click("See what to raise")
  tab.value(field)
}

test "Promised takes an amount above $0.00 or nothing, and refuses the rest" {
  set_time_limit(120s)
  tab = raise_a_fee()
  for typed in ["abc", "0", "-5"] {
    tab.type(field, typed)
    expect tab.texts(css(".promised [role=alert]")) == [refusal]
    expect saved_promise(tab) == ""
  }

  tab.type(field, "20")
  expect tab.count(css(".promised [role=alert]")) == 0
  expect saved_promise(tab) == "20.00"
  tab.type(field, "")
  expect saved_promise(tab) == ""
}

test "a refused entry leaves the promise as it was, even if it began as an amount" {
  set_time_limit(120s)
  tab = raise_a_fee()
  tab.type(field, "20")
  tab.click("Copy as a message")
  tab.type(field, "12")
  tab.type(field, "12,50")
  expect tab.texts(css(".promised [role=alert]")) == ["{refusal} The promise is still $20.00."]
  expect saved_promise(tab) == "20.00"

  tab.type(field, "30")
  tab.press("enter")
  tab.type(field, "abc")
  expect saved_promise(tab) == "30.00"
}

test "a promise changes neither this month's message nor what's at stake" {
  set_time_limit(120s)
  tab = raise_a_fee()
  tab.click("Download")
  tab.type(field, "20")
  tab.click("Copy as a message")
  expect tab.downloads().map(file => file.text()) == [tab.copied() else ""]
  expect tab.texts(css(".at-stake")) == ["At stake: $35.00."]
}
