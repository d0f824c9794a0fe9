// The chart's "By person" switch.
import test_tabs { BrowserTab, css, open_tab }
import ../test_helpers/lines { dana, december, january, november, start }
import ../test_helpers/visits {
  explain_dated, message, move_on, open_example, open_screen, paste_next, second_example,
}

with test_tabs

const account = "Account charges"
const marcus = "Marcus 555-010-8230"
const zoe = "Zoe 555-010-6652"
const access = "Line access $20.00"
const two_lines = "{account}\nFamily plan $120.00\n{dana}\n{access}\n{marcus}\n{access}"

fn by_person(earlier: Str, later: Str) -> BrowserTab {
  tab = explain_dated(earlier, later)
  tab.click("By person")
  tab
}

// Each bar's name, its figure and the words below its name.
fn bars(tab: BrowserTab) -> List<Text> {
  tab.texts(css(".person b, .person small, .person .figure"))
    .chunks(3)
    .map(it => "{it[0]} {it[2]}, {it[1]}")
}

// The figures, cards and marks of What changed, and the other screens that follow from them.
fn all_but_the_chart(tab: BrowserTab) -> List<Text> {
  var shown = tab.texts(css(".verdict, .gap, .overlap, .changes, [aria-pressed=true]"))
  for screen in ["Side by side", "Next bill", "To raise"] {
    open_screen(tab, screen)
    shown.extend(tab.texts(css("#screen")))
  }

  shown.push(message(tab))
  open_screen(tab, "What changed")
  shown
}

test "the first example is shown by person, after a reload too, and nothing else changes" {
  set_time_limit(120s)
  tab = open_example()
  tab.click("Questionable: TravelPass, 3 days, Marcus")
  (changes, others) = (tab.texts(css("button.step")), all_but_the_chart(tab))
  expect not tab.is_checked("By person") and bars(tab) == [] and changes.size == 9
  expect tab.texts(css(".likely dd")) == ["$255.64"]

  tab.click("By person")
  expected: List<Text> = [
    "Zoe +$62.19, pays $91.31 this month",
    "Dana +$49.86, pays $105.09 this month",
    "Marcus +$48.00, pays $132.45 this month",
    "Theo −$0.01, pays $44.11 this month",
  ]
  expect bars(tab) == expected and tab.count(css("button.step")) == 0
  expect tab.is_focused("By person") and tab.texts(css(".sum .figure")) == ["+$160.04"]
  expect all_but_the_chart(tab) == others
  tab.reload()
  expect tab.is_checked("By person") and bars(tab) == expected

  tab.click("By person")
  expect bars(tab) == [] and tab.texts(css("button.step")) == changes
  tab.reload()
  expect not tab.is_checked("By person")
}

test "the account's rise is shared, and a phone's own isn't" {
  set_time_limit(120s)
  phones = "{dana}\nMobile Protect $17.00\n{marcus}\nCloud storage $6.00"
  tab = by_person(
    "{account}\nFamily plan $120.00\n{phones}",
    "{account}\nFamily plan $130.00\n{phones}\nTravelPass $12.00",
  )
  expect bars(tab)
    == ["Marcus +$17.00, pays $83.00 this month", "Dana +$5.00, pays $82.00 this month"]
}

test "someone who's new paid nothing last month" {
  set_time_limit(120s)
  tab = by_person(two_lines, "{two_lines}\n{zoe}\n{access}\nActivation fee $35.00")
  expect bars(tab) == [
    "Zoe +$95.00, pays $95.00 this month",
    "Dana −$20.00, pays $60.00 this month",
    "Marcus −$20.00, pays $60.00 this month",
  ]
}

test "someone who has left pays nothing this month" {
  set_time_limit(120s)
  tab = by_person("{two_lines}\n{zoe}\n{access}", two_lines)
  expect bars(tab) == [
    "Dana +$20.00, pays $80.00 this month",
    "Marcus +$20.00, pays $80.00 this month",
    "Zoe −$60.00, pays $0.00 this month",
  ]

  // The chart runs from −$20 to $40, and the bars are laid end to end.
  (rise, fall) = (
    tab.bounding_box(css(".person:nth-child(3) .rise .bar")),
    tab.bounding_box(css(".person .fall .bar")),
  )
  expect (fall.width - rise.width * 3.0).abs() < 1.0
  expect (fall.x + fall.width - rise.x - rise.width).abs() < 1.0
}

test "a discount that moved is a rise and a fall, and the figures follow a correction" {
  set_time_limit(120s)
  loyalty = "Loyalty discount -$10.00"
  tab = by_person(
    "{dana}\n{start}\n{loyalty}\n{marcus}\n{start}\n{zoe}\n{start}",
    "{account}\nLate fee $9.00\n{dana}\n{start}\n{marcus}\n{start}\n{loyalty}\n{zoe}\n{start}",
  )
  expect bars(tab) == [
    "Dana +$13.00, pays $48.00 this month",
    "Zoe +$3.00, pays $48.00 this month",
    "Marcus −$7.00, pays $38.00 this month",
  ]

  tab.click("Bills")
  tab.click("Check how this month's bill was read")
  tab.type("This month's bill: Late fee, Account", "not_a_charge")
  tab.click("What changed")
  expect bars(tab) == [
    "Dana +$10.00, pays $45.00 this month",
    "Zoe $0.00, pays $45.00 this month",
    "Marcus −$10.00, pays $35.00 this month",
  ]
}

test "with one phone there's no switch, and the usual chart shows" {
  set_time_limit(120s)
  tab = open_example()
  tab.click("By person")
  tab.click("Bills")
  tab.type("Last month's bill", "{november}\n{dana}\n{start}")
  tab.type("This month's bill", "{december}\n{dana}\nUnlimited Start $49.00")
  tab.click("What changed")
  expect not tab.is_visible("By person") and bars(tab) == []
  expect tab.texts(css("button.step > :not(.track)"))
    == ["Dana Unlimited Start costs more", "+$4.00"]

  // One phone on each bill makes two between them, and the switch is as it was left.
  tab.click("Bills")
  tab.type("This month's bill", "{december}\n{zoe}\nUnlimited Start $49.00")
  tab.click("What changed")
  expect bars(tab) == ["Zoe +$49.00, pays $49.00 this month", "Dana −$45.00, pays $0.00 this month"]
}

test "the switch is offered when nothing has changed" {
  set_time_limit(120s)
  tab = by_person(two_lines, two_lines)
  expect tab.is_visible("Nothing has changed.")
  expect bars(tab) == ["Dana $0.00, pays $80.00 this month", "Marcus $0.00, pays $80.00 this month"]
}

test "what no line explains, and a bill with no phone, have bars of their own" {
  set_time_limit(120s)
  tab = by_person("Family plan $120.00\nTotal due $121.00", "{two_lines}\nTotal due $165.00")
  expect bars(tab) == [
    "Dana +$80.00, pays $80.00 this month",
    "Marcus +$80.00, pays $80.00 this month",
    "Account −$120.00, not shared, $0.00 this month",
    "Not explained by any line +$4.00, not shared, $5.00 this month",
  ]
  expect tab.texts(css(".sum .figure")) == ["+$44.00"]
}

test "the second example's odd cents and unpaid balance are shared" {
  set_time_limit(120s)
  tab = open_example(second_example)
  tab.click("By person")

  // The account's $3.41 was shared by two, and its $43.05 is shared by three.
  expect bars(tab) == [
    "Nani +$74.35, pays $74.35 this month",
    "Priya +$29.31, pays $93.02 this month",
    "Sam +$1.66, pays $64.35 this month",
    "Not explained by any line +$2.50, not shared, $2.50 this month",
  ]
}

test "the switch changes no follow-up, and outlasts a move" {
  set_time_limit(120s)
  tab = open_example()
  move_on(tab)
  paste_next(tab, "{january}\n{dana}\n{start}\n{zoe}\n{start}")
  expect tab.count(css(".follow-up")) == 1
  tab.click("What changed")
  others = all_but_the_chart(tab)
  tab.click("By person")
  expect all_but_the_chart(tab) == others

  move_on(tab)
  paste_next(
    tab,
    "Billing period Feb 8 - Mar 7, 2027\n{dana}\n{start}\n{zoe}\nUnlimited Start $49.00",
  )
  tab.click("What changed")
  expect bars(tab) == ["Zoe +$4.00, pays $49.00 this month", "Dana $0.00, pays $45.00 this month"]
}

test "the switch doesn't stop an Undo, and outlasts Start over" {
  set_time_limit(120s)
  tab = open_example()
  tab.click("Bills")
  tab.click("Example: {second_example}")
  tab.click("By person")
  tab.click("Undo")
  expect tab.texts(css(".person b")) == ["Zoe", "Dana", "Marcus", "Theo"]

  tab.click("Start over")
  tab.click("Example: {second_example}")
  expect tab.is_checked("By person")
}

test "another tab follows the switch" {
  set_time_limit(120s)
  tab = open_example()
  other = open_tab("/")
  tab.click("By person")
  other.click("Expected: TravelPass, 3 days, Marcus")
  expect other.is_checked("By person") and bars(other) == bars(tab) and bars(tab).size == 4
  expect tab.count(css(".change.expected")) == 1
}

test "two phones with one owner are told apart, even on a phone's screen" {
  set_time_limit(120s)
  both = "Dana Featherstonehaugh 555-010-4417\n{start}\nDana Featherstonehaugh 555-010-8230"
  tab = by_person("{both}\n{start}", "{both}\nUnlimited Start $1,249.00")
  tab.resize(360, 740)
  expect tab.texts(css(".person b"))
    == ["Dana Featherstonehaugh, (555) 010-8230", "Dana Featherstonehaugh, (555) 010-4417"]
  expect not tab.overflows_horizontally(css("html"))
  expect not tab.overflows_horizontally(css(".person:nth-child(2) .name"))
}

test "the account's owner has her own bar, and nothing is raised about her plan" {
  set_time_limit(120s)
  above = "{marcus}\n{start}\nDana (Account owner) 555-010-4417\n{start}"
  tab = by_person(
    "{above}\n{zoe}\n{start}\nTotal due $135.00",
    "{above}\nTravelPass $12.00\n{zoe}\n{start}\nTotal due $147.00",
  )
  expect bars(tab) == [
    "Dana +$12.00, pays $57.00 this month",
    "Marcus $0.00, pays $45.00 this month",
    "Zoe $0.00, pays $45.00 this month",
  ]
  expect tab.texts(css(".overlap, .caution, .likely dd")) == ["$135.00"]
}

test "a balance that's past due on the account is shared, and isn't forecast" {
  set_time_limit(120s)
  phones = "{dana}\n{start}\n{marcus}\n{start}"
  tab = by_person(phones, "{phones}\n{account}\nPast due balance $90.00")
  expect bars(tab)
    == ["Dana +$45.00, pays $90.00 this month", "Marcus +$45.00, pays $90.00 this month"]
  expect tab.texts(css(".likely dd")) == ["$90.00"]
}
