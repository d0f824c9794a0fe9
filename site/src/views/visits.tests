// Ways for a page test to get to an explanation.
import test_tabs { BrowserTab, open_tab }

pub fn open_example(title: Str = "Two upgrades, one missing credit") -> BrowserTab {
  tab = open_tab("/")
  tab.click("Example: {title}")
  tab
}

pub const second_example = "A new line and a late fee"

pub fn explain(earlier: Str, later: Str) -> BrowserTab {
  tab = open_tab("/")
  tab.type("Last month's bill", earlier)
  tab.type("This month's bill", later)
  tab.click("Explain the difference")
  tab
}

// Two bills for the months that begin on Nov 8 and Dec 8.
pub fn explain_dated(earlier: Str, later: Str) -> BrowserTab {
  explain(
    "Billing period Nov 8 - Dec 7, 2026\n{earlier}",
    "Billing period Dec 8, 2026 - Jan 7, 2027\n{later}",
  )
}

// The same, with only Dana's phone.
pub fn explain_danas(later: Str, earlier: Str = "Unlimited Start $45.00") -> BrowserTab {
  explain_dated("Dana 555-010-4417\n{earlier}", "Dana 555-010-4417\n{later}")
}
