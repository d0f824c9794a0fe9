import test_tabs { css }
import ../test_helpers/visits { explain }

with test_tabs

test "the bars are laid end to end, and stop at the difference" {
  tab = explain("Cloud $5\nHulu $10", "Cloud $15\nLate fee $30\nTotal due $50")
  expect tab.texts(css(".step .figure")) == ["+$30.00", "+$10.00", "−$10.00", "+$5.00", "+$35.00"]

  // The chart runs from nothing to $40, and only monthly changes are solid.
  expect tab.attribute(css(".step:nth-child(1) .bar:not(.solid)"), "style")
    == "left: 0%; width: 75%;"
  expect tab.attribute(css(".step:nth-child(2) .rise .solid"), "style") == "left: 75%; width: 25%;"
  expect tab.attribute(css(".step:nth-child(3) .fall .solid"), "style") == "left: 75%; width: 25%;"
  expect tab.attribute(css(".step:nth-child(4) .bar"), "style") == "left: 75%; width: 12.5%;"
  expect tab.attribute(css(".sum .bar"), "style") == "left: 0%; width: 87.5%;"
}

test "a lower bill runs left from zero" {
  tab = explain("Cloud $5\nHulu $10\nNetflix $30", "Cloud $5")
  expect tab.attribute(css(".step:nth-child(1) .bar"), "style") == "left: 75%; width: 25%;"
  expect tab.attribute(css(".step:nth-child(2) .bar"), "style") == "left: 0%; width: 75%;"
}

test "a row leads to its card" {
  tab = explain("Cloud $5", "Cloud $15\nLate fee $30")
  tab.click(css(".step:nth-child(2)"))
  expect tab.texts(css(".change:focus h3")) == ["Cloud costs more"]
}

test "a bar's solid part is its monthly part, and never runs past its end" {
  tab = explain("Late fee $1", "Late fee $1\nCloud Feb 14 - Feb 28 $5\nCloud Mar 1 - Mar 31 $15")
  expect tab.attribute(css(".step:nth-child(1) .solid"), "style") == "left: 0%; width: 75%;"

  // This plan is $60 a month, but only $30 of it is on the bill.
  tab.click("Bills")
  tab.type("This month's bill", "Period Apr 1 - Apr 30\nLate fee $1\nUnlimited Apr 16 - Apr 30 $30")
  tab.click("What changed")
  expect tab.attribute(css(".step:nth-child(1) .solid"), "style") == "left: 0%; width: 100%;"
}
