// README.md gives two bills to paste, and the answers just as the page shows them.
import test_tabs { BrowserTab, css }
import ../test_helpers/visits { explain, message, open_screen }

with test_tabs

const readme: Str = embed "../../../README.md"

fn shown(tab: BrowserTab, selector: Str) -> Text { "{tab.texts(css(selector)).join("\n")}\n" }

test "the README's bills give the README's answers" {
  set_time_limit(120s)
  blocks = readme.split_text("```\n").list().chunks(2).filter_map(it => it.get(1))
  [earlier, later, verdict, cards, next, raised, copied] =
    blocks else panic("README.md should have two bills and five answers")

  tab = explain(earlier, later)
  expect shown(tab, "h1, .explanation, .overlap h2, .owed") == verdict
  expect shown(tab, ".change h3, .change .amount") == cards
  tab.click("Questionable: Activation fee, Dana")
  open_screen(tab, "Next bill")
  expect shown(tab, "h1") == next
  open_screen(tab, "To raise")
  expect shown(tab, "h1, .at-stake") == raised
  expect message(tab) == copied
}
