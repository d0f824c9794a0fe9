import test_tabs { css, open_tab, wait }

with test_tabs

test "each pasted bill is checked against its own total" {
  tab = open_tab("/")
  tab.type("Last month's bill", "Unlimited $50\nAutoPay discount -$5\nTotal due $45")
  tab.type("This month's bill", "Unlimited $50\nTotal due $52.50")
  expect tab.texts(css(".tally")) == [
    "Found 2 charges, matching the total of $45.00.",
    "Found 1 charge for $50.00. The total of $52.50 is $2.50 more.",
  ]

  tab.type("Last month's bill", "Dear customer")
  tab.type("This month's bill", "Unlimited $50")
  expect tab.texts(css(".tally")) == [
    "No charges found. Each needs a name and an amount, like “Plan $45.00”.",
    "Found 1 charge and no total, so their sum of $50.00 is used.",
  ]
}

test "a misread line can be corrected, and stays so after a reload" {
  tab = open_tab("/")
  tab.type("This month's bill", "Unlimited $50\nBrought over $50\nTotal due $50")
  tab.click("Check how this month's bill was read")
  tab.type("This month's bill: Brought over, Account", "not_a_charge")
  tab.reload()
  expect tab.texts(css(".tally")) == ["Found 1 charge, matching the total of $50.00."]
}

test "a text file can be opened, and a PDF is turned away" {
  tab = open_tab("/")
  tab.add_file("bill.txt", "text/plain", "Unlimited $50".bytes)
  tab.add_file("bill.pdf", "application/pdf", "%PDF-1.7".bytes)
  tab.drop_files("This month's bill", ["bill.txt"])
  tab.drop_files("This month's bill", ["bill.pdf"])
  expect tab.value("This month's bill") == "Unlimited $50"
  expect tab.is_visible("That isn't a text file. Open it, copy its text and paste that here.")
}

test "starting over can be undone, but not over newer work" {
  tab = open_tab("/")
  tab.type("This month's bill", "Unlimited $50")
  tab.click("Start over")
  expect tab.value("This month's bill") == ""
  tab.click("Undo")
  expect tab.value("This month's bill") == "Unlimited $50"

  tab.click("Start over")
  tab.type("Last month's bill", "Unlimited $40")
  tab.click("Undo")
  expect tab.value("Last month's bill") == "Unlimited $40"
}

test "the examples can't take the place of the family's own bills" {
  set_time_limit(120s)
  tab = open_tab("/")
  tab.type("This month's bill", "Unlimited $50")
  expect tab.is_disabled("Example: Two upgrades, one missing credit")

  tab.click("Start over")
  tab.click("Example: Two upgrades, one missing credit")
  tab.click("Bills")
  tab.click("Example: A new line and a late fee")
  expect tab.is_visible("This bill is $107.82 higher.")
}

test "no button changes the family's bills, but for Add the next bill, which can be undone" {
  set_time_limit(120s)
  tab = open_tab("/")
  tab.type("Last month's bill", "Unlimited $50")
  tab.type("This month's bill", "Unlimited $60")
  for screen in ["Bills", "What changed", "Side by side", "Next bill", "To raise"] {
    its_tab = css("[role=tab]", showing: screen)
    tab.click(its_tab)

    // The file buttons open the browser's own window, and so does Print.
    labels = tab.texts(css("main button:enabled"))
    for label in labels.filter(it => it != "Open a text file" and it != "Print") {
      tab.click(its_tab)
      tab.click(css("main button", text: label))
      if label == "Add the next bill" { tab.click("Undo") }
      tab.click("Bills")
      expect tab.value("Last month's bill") == "Unlimited $50"
      expect tab.value("This month's bill") == "Unlimited $60"
    }
  }
}

test "a file that takes the place of a bill can be undone" {
  set_time_limit(120s)
  tab = open_tab("/")
  tab.type("This month's bill", "Unlimited $50")
  tab.add_file("list.txt", "text/plain", "Eggs".bytes)
  tab.drop_files("This month's bill", ["list.txt"])
  expect tab.value("This month's bill") == "Eggs"
  tab.click("Undo")
  expect tab.value("This month's bill") == "Unlimited $50"
}

test "a note on doubled days is still there days later, though the bills give no dates" {
  set_time_limit(120s)
  tab = open_tab("/")
  tab.type("Last month's bill", "Unlimited $50")
  tab.type("This month's bill", "Unlimited $50\nUnlimited $50")
  tab.click(css("[role=tab]", showing: "To raise"))
  tab.type(css(".questions textarea"), "Ask for Pat")
  wait(72h)
  tab.reload()
  tab.click("See what to raise")
  expect tab.value(css(".questions textarea")) == "Ask for Pat"
}

test "every screen fits a phone" {
  tab = open_tab("/")
  tab.resize(360, 740)
  tab.click("Example: Two upgrades, one missing credit")
  for screen in ["Bills", "What changed", "Side by side", "Next bill", "To raise"] {
    tab.click(css("[role=tab]", showing: screen))
    expect not tab.overflows_horizontally(css("html"))
    expect not tab.overflows_horizontally(css("[role=tablist]"))
  }
}

test "clicking and typing at random breaks nothing" {
  set_time_limit(120s)
  tab = open_tab("/")
  tab.click("Example: Two upgrades, one missing credit")
  tab.run_random_steps(80)
}
