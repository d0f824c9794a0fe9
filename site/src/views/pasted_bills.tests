// Bills that come with more than their charges, as they do when a whole PDF's text is pasted.
import test_tabs { css }
import ./visits { explain_dated }

with test_tabs

const dana = "Dana 555-010-4417"
const start = "Unlimited Start $45.00"

test "last month's payment isn't taken off the next bill" {
  set_time_limit(120s)
  summary = "Previous balance $45.00\nPayments and credits -$45.00\n{dana}"
  tab = explain_dated(
    "{summary}\n{start}\nTotal due $45.00",
    "{summary}\nUnlimited Start $49.00\nTotal due $49.00",
  )
  expect tab.texts(css("h1, .caution, .likely dd")) == ["This bill is $4.00 higher.", "$49.00"]
}
