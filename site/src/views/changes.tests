import test_tabs { css, open_tab }
import ../test_helpers/visits { cards, explain, open_example, second_example }

with test_tabs

test "the first example is explained to the cent" {
  tab = open_example()
  expect tab.texts(css("h1")) == ["This bill is $160.04 higher."]
  expect tab.texts(css(".totals dd")) == ["$212.92", "$372.96", "$255.64"]
  expect tab.texts(css(".explanation"))
    == ["Your monthly charges went up by $76.05. One-time items and partial months added $83.99."]
  expect cards(tab) == [
    "Zoe: Plan changed to Unlimited Plus +$46.00",
    "Marcus: TravelPass, 3 days +$36.00",
    "Dana: Plan changed to Unlimited Plus +$32.00",
    "Dana: Trade-in credit stopped early +$16.67",
    "Zoe: Welcome promo ended +$15.00",
    "Theo: Unfamiliar line: PRM SVC 8841 +$9.99",
    "Account: Taxes and surcharges rose +$2.38",
    "Marcus: Mobile Protect costs more +$2.00",
    "Theo: Loyalty discount moved $0.00",
  ]
}

test "the second example ends with what no line explains" {
  tab = open_example(second_example)
  expect tab.texts(css(".totals dd")) == ["$126.40", "$234.22", "$204.65"]
  expect cards(tab) == [
    "Nani: Activation fee +$35.00",
    "Account: Balance carried over +$26.40",
    "Nani: New plan: Essentials +$25.00",
    "Priya: Plan changed to Unlimited Max +$16.67",
    "Account: Late fee +$7.00",
    "Account: Taxes and surcharges rose +$6.24",
    "Priya: Device protection 360 has a new name $0.00",
    "Sam: Music streaming is no longer billed −$10.99",
    "Account: Not explained by any line +$2.50",
  ]
}

test "marks are added up, can be changed or taken off, and outlast a reload" {
  tab = open_example()
  tab.click("Expected: Welcome promo ended, Zoe")
  tab.click("Expected: TravelPass, 3 days, Marcus")
  tab.click("Questionable: TravelPass, 3 days, Marcus")
  tab.click("Questionable: Mobile Protect costs more, Marcus")
  tab.click("Questionable: Mobile Protect costs more, Marcus")
  tab.reload()
  expect tab.texts(css(".progress > span"))
    == ["Expected +$15.00", "Questionable +$36.00", "7 to mark"]
}

test "a mark doesn't pass to a different amount when the bill is edited" {
  tab = explain("Cloud $5", "Cloud $6")
  tab.click("Expected: Cloud costs more, Account")
  expect tab.is_visible("All marked")
  tab.click("Bills")
  tab.type("This month's bill", "Cloud $60")
  tab.click("What changed")
  expect tab.is_visible("1 to mark")
}

test "a lower bill and an equal one are called what they are" {
  tab = explain("Unlimited $50\nLate fee $7", "Unlimited $50")
  expect tab.texts(css("h1, .explanation"))
    == ["This bill is $7.00 lower.", "One-time items and partial months took off $7.00."]
  tab.click("Bills")
  tab.type("Last month's bill", "Unlimited $50.00")
  tab.click("What changed")
  expect tab.texts(css("h1, .explanation"))
    == ["Both bills come to the same amount.", "Nothing has changed."]
}

test "there's nothing to explain until two different bills are pasted" {
  tab = open_tab("/")
  tab.type("Last month's bill", "Unlimited $50")
  expect tab.is_disabled("Explain the difference") and tab.is_disabled("What changed")
  tab.type("This month's bill", "Unlimited $50\n")
  expect tab.is_disabled("Explain the difference")
  expect tab.is_visible("That's the same bill twice. Paste the other month's.")
}

test "typing new bills after starting over doesn't leave the screen" {
  tab = open_example()
  tab.click("Start over")
  tab.type("Last month's bill", "Unlimited $50")
  tab.type("This month's bill", "Unlimited $6")
  expect tab.is_visible("Explain the difference")
}

test "a change that has several lines lists each month's" {
  tab = explain("State tax $1", "State tax $2\nCity tax $4")
  tab.click("See the 3 lines behind this")
  expect tab.texts(css(".pieces h4, .pieces li")) == [
    "Last month",
    "State tax Account $1.00",
    "This month",
    "State tax Account $2.00",
    "City tax Account $4.00",
  ]
}

test "the explanation gives the direction of each of its parts" {
  tab = explain("Cloud $9\nTotal due $10", "Cloud $5\nLate fee $7\nTotal due $12")
  expect tab.texts(css("h1, .explanation")) == [
    "This bill is $2.00 higher.",
    "Your monthly charges went down by $4.00. One-time items and partial months added $7.00. "
      + "No line on either bill explains a drop of $1.00.",
  ]
}
