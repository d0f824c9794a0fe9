// Ways for a page test to get to an explanation.
import test_tabs { BrowserTab, css, open_tab }
import ../bill { Kind }
import ./lines { dana, december, november }

pub fn open_example(title: Str = "Two upgrades, one missing credit") -> BrowserTab {
  tab = open_tab("/")
  tab.click("Example: {title}")
  tab
}

pub const second_example = "A new line and a late fee"

pub fn explain(earlier: Str, later: Str) -> BrowserTab {
  tab = open_tab("/")
  tab.type("Last month's bill", earlier)
  tab.type("This month's bill", later)
  tab.click("Explain the difference")
  tab
}

// Two bills for the months that begin on Nov 8 and Dec 8.
pub fn explain_dated(earlier: Str, later: Str) -> BrowserTab {
  explain("{november}\n{earlier}", "{december}\n{later}")
}

// The same, with only Dana's phone.
pub fn explain_danas(earlier: Str, later: Str) -> BrowserTab {
  explain_dated("{dana}\n{earlier}", "{dana}\n{later}")
}

pub fn open_screen(tab: BrowserTab, title: Str) { tab.click(css("[role=tab]", showing: title)) }

// Says what one of this month's lines is. The line goes by its label and what Bills shows below it.
pub fn set_kind(tab: BrowserTab, line: Str, kind: Kind) {
  picker = "This month's bill: {line}"
  tab.click("Bills")
  if not tab.is_visible(picker) { tab.click("Check how this month's bill was read") }
  tab.type(picker, kind.name)
}

// Each card's owner, title and figure.
pub fn cards(tab: BrowserTab) -> List<Text> {
  (titles, owners) = (tab.texts(css(".change h3")), tab.texts(css(".change .owner")))
  amounts = tab.texts(css(".change .amount"))
  List.filled_by(titles.size, at => "{owners[at]}: {titles[at]} {amounts[at]}")
}

pub fn move_on(tab: BrowserTab) {
  tab.click("Bills")
  tab.click("Add the next bill")
}

// Pastes this month's bill, and opens To raise.
pub fn paste_next(tab: BrowserTab, text: Str) {
  tab.click("Bills")
  tab.type("This month's bill", text)
  open_screen(tab, "To raise")
}

pub fn message(tab: BrowserTab) -> Text {
  tab.click("Copy as a message")
  tab.copied() else panic("nothing was copied")
}

// For each follow-up, what was claimed, paid and let go, and what's still owed.
pub fn standings(tab: BrowserTab) -> List<Text> {
  tab.texts(css(".standing dd")).chunks(4).map(figures => figures.join(" "))
}

// Presses a button of the follow-up at a place, counting from 1.
pub fn press(tab: BrowserTab, button: Str, place: Int = 1) {
  tab.click(css(".follow-up:nth-child({place}) button", text: button))
}
