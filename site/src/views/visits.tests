// Ways for a page test to get to an explanation.
import test_tabs { BrowserTab, open_tab }

pub fn open_example(title: Str = "Two upgrades, one missing credit") -> BrowserTab {
  tab = open_tab("/")
  tab.click("Example: {title}")
  tab
}

pub const second_example = "A new line and a late fee"

pub fn explain(earlier: Str, later: Str) -> BrowserTab {
  tab = open_tab("/")
  tab.type("Last month's bill", earlier)
  tab.type("This month's bill", later)
  tab.click("Explain the difference")
  tab
}
