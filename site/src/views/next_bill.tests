import test_tabs { BrowserTab, css }
import ../test_helpers/lines { start }
import ../test_helpers/visits { explain, explain_danas, open_example, second_example }

with test_tabs

fn entries(tab: BrowserTab, section: Str) -> List<Text> {
  tab.texts(css("{section} .entry > span")).chunks(2).map(entry => entry.join(" | "))
}

test "the way to the next bill leaves out all that won't repeat" {
  tab = open_example()
  tab.click("Next bill")
  expect tab.texts(css("h1")) == ["The next bill should be about $255.64."]
  expect entries(tab, ".bridge") == [
    "This bill | $372.96",
    "TravelPass, 3 days Marcus | −$36.00",
    "Unlimited Start Dana, Nov 20 – Dec 7 | +$27.00",
    "Unlimited Plus Dana, Nov 20 – Dec 7 | −$39.00",
    "Unlimited Plus Zoe, Nov 26 – Dec 7 | −$26.00",
    "Galaxy S24 payment Marcus | −$33.33",
    "PRM SVC 8841 Theo | −$9.99",
    "Next bill | $255.64",
  ]
  expect tab.texts(css(".period")) == ["Jan 8 – Feb 7"]
  expect entries(tab, ".receipt").has("iPhone 16 payment, 16 of 36 | $27.78")
  expect tab.texts(css(".ahead p"))
    == ["October 2028: iPhone 16 payment ends on Dana's phone, and the bill then drops by $27.78."]
}

test "partial plans are estimated for a full month, and an expiring discount is gone" {
  tab = open_example(second_example)
  tab.click("Next bill")
  expect entries(tab, ".receipt") == [
    "Unlimited Max (estimated) | $75.00",
    "Device protection 360 | $12.00",
    "Essentials | $50.00",
    "Essentials (estimated) | $50.00",
    "Paperless discount | −$5.00",
    "Regulatory recovery fee | $10.47",
    "State and local taxes | $12.18",
    "Likely total | $204.65",
  ]
  expect entries(tab, ".bridge").has("The rest of the total | −$2.50")
}

test "an unclear line enters the forecast only when the family says that it's monthly" {
  tab = explain("Unlimited $50", "Unlimited $50\nZing $4\nZing $4\nZap -$1")
  tab.click("Next bill")
  expect tab.texts(css("h1")) == ["The next bill should be about $50.00."]
  tab.click("Count it as monthly: Zap, Account")
  tab.click(css(".entry:nth-of-type(2) button"))
  expect tab.texts(css("h1")) == ["The next bill should be about $53.00."]
  tab.click("Count it as monthly: Zing, Account")
  expect tab.texts(css("h1")) == ["The next bill should be about $57.00."]
}

test "marks don't move the forecast, but questioned monthly rises give a second figure" {
  tab = open_example()
  tab.click("Questionable: Trade-in credit stopped early, Dana")
  tab.click("Questionable: TravelPass, 3 days, Marcus")
  tab.click("Expected: Mobile Protect costs more, Marcus")
  tab.click("Next bill")
  expect tab.texts(css("h1, .put-back")) == [
    "The next bill should be about $255.64.",
    "If the carrier puts back what you've questioned, expect about $238.97.",
  ]
}

test "putting back a rise saves nothing next month if the charge is ending anyway" {
  tab = explain("Unlimited $50\nPixel 23 of 24 $20", "Unlimited $50\nPixel 24 of 24 $25")
  tab.click("Questionable: Pixel costs more, Account")
  tab.click("Next bill")
  expect tab.texts(css("h1, .put-back")) == ["The next bill should be about $50.00."]
}

test "an early plan change that's billed afterward leaves the new plan alone, as an estimate" {
  tab = explain_danas(
    start,
    "{start}\nUnlimited Start Dec 10 - Jan 7 -$42.10\nUnlimited Plus Dec 10 - Jan 7 $60.81",
  )
  expect tab.count(css(".overlap")) == 0
  tab.click("Next bill")
  expect entries(tab, ".receipt")
    == ["Unlimited Plus (estimated) | $65.00", "Likely total | $65.00"]
}

test "a claim, a buyout and an adjustment aren't taken for monthly charges" {
  tab = explain_danas(
    start,
    "{start}\nInsurance claim $99.00\nDevice payment buyout $400.00\nPromo adjustment -$30.00",
  )
  expect tab.texts(css("h1, .explanation"))
    == ["This bill is $469.00 higher.", "One-time items and partial months added $469.00."]
  tab.click("Next bill")
  expect entries(tab, ".receipt") == ["Unlimited Start | $45.00", "Likely total | $45.00"]
  expect tab.count(css("button", text: "Count it as monthly")) == 3
}

test "a new add-on is forecast if it's dated for a month, or once it's counted as monthly" {
  tab = explain_danas(start, "{start}\nMobile Protect Dec 8 - Jan 7 $17.00\nCloud storage $6.00")
  tab.click("Next bill")
  expect tab.texts(css("h1")) == ["The next bill should be about $62.00."]
  tab.click("Count it as monthly: Cloud storage, Dana")
  expect tab.texts(css("h1")) == ["The next bill should be about $68.00."]
}

test "of the credits that catch up on one bill, only the highest goes on" {
  tab = explain_danas(
    "{start}\nPixel 9 payment 2 of 24 $30.00",
    "{start}\nPixel 9 payment 3 of 24 $30.00\n"
      + [1, 2, 3].map(number => "Trade-in credit {number} of 24 -$20.00").join("\n"),
  )
  expect tab.texts(css("h1, .explanation, .change .words > p")) == [
    "This bill is $60.00 lower.",
    "Your monthly charges went down by $20.00. One-time items and partial months took off $40.00.",
    "It takes off $20.00 a month. Just this once, months that were caught up take $40.00 off the "
      + "difference.",
  ]
  tab.click("Next bill")
  expect entries(tab, ".receipt") == [
    "Unlimited Start | $45.00",
    "Pixel 9 payment, 4 of 24 | $30.00",
    "Trade-in credit, 4 of 24 | −$20.00",
    "Likely total | $55.00",
  ]
  expect tab.texts(css(".bridge h3")) == ["One-time items drop off"]
  expect tab.texts(css(".ahead p")) == [
    "October 2028: Pixel 9 payment ends on Dana's phone, and the bill then drops by $30.00.",
    "October 2028: Trade-in credit ends on Dana's phone, and the bill then rises by $20.00.",
  ]
}

const first_protected = "{start}\nMobile Protect Dec 20 - Jan 7 $10.42\nMobile Protect $17.00"

test "a new add-on's partial month and whole month are one monthly charge" {
  tab = explain_danas(start, first_protected)
  expect tab.texts(css("h1, .change .words > p")) == [
    "This bill is $27.42 higher.",
    "It costs $17.00 a month. Just this once, partial months add $10.42 to the difference.",
  ]
  tab.click("Next bill")
  expect entries(tab, ".receipt")
    == ["Unlimited Start | $45.00", "Mobile Protect | $17.00", "Likely total | $62.00"]
}

test "a month later, that add-on doesn't seem to cost less" {
  tab = explain_danas(
    "{start}\nMobile Protect Nov 20 - Dec 7 $10.20\nMobile Protect $17.00",
    "{start}\nMobile Protect $17.00",
  )
  expect tab.texts(css(".explanation")) == ["One-time items and partial months took off $10.20."]
}

test "a plan that follows the one-time charges goes on, unless the family says otherwise" {
  set_time_limit(120s)
  tab = explain_danas(
    "{start}\nTaxes and fees $4.00",
    "One-time charges\nUpgrade fee $35.00\nUnlimited Start Dec 8 - Jan 7 $45.00\nTaxes and fees $4.00",
  )
  expect tab.texts(css("h1, .likely dd, .change h3"))
    == ["This bill is $35.00 higher.", "$49.00", "Upgrade fee"]
  tab.click("Bills")
  tab.click("Check how this month's bill was read")
  tab.type("This month's bill: Unlimited Start, Dana · Dec 8 – Jan 7", "one_time")
  tab.click("What changed")
  expect tab.texts(css(".likely dd")) == ["$4.00"]
}

test "a plan that's under a heading for fees can be counted as monthly, on either bill" {
  set_time_limit(120s)
  misfiled = "One-time charges\nLate fee $7.00\nUnlimited Start"
  tab = explain_danas("{misfiled} Nov 8 - Dec 7 $45.00", "{misfiled} Dec 8 - Jan 7 $45.00")
  expect tab.texts(css(".likely dd")) == ["$0.00"]
  tab.click("Bills")
  tab.click("Check how last month's bill was read")
  tab.click("Check how this month's bill was read")
  tab.click("Count it as monthly: Unlimited Start, Dana · Dec 8 – Jan 7, on this month's bill")
  tab.click("Count it as monthly: Unlimited Start, Dana · Nov 8 – Dec 7, on last month's bill")
  expect tab.count(css("button", text: "Count it as monthly")) == 0
  tab.reload()
  expect tab.texts(css(".explanation, .likely dd")) == ["Nothing has changed.", "$45.00"]
}

test "so can the pieces of a plan change that's billed afterward" {
  set_time_limit(120s)
  tab = explain_danas(
    "Unlimited Start $31",
    "Unlimited Start $31\nOne-time charges\nUnlimited Start Dec 20 - Jan 7 -$19\n"
      + "Unlimited Plus Dec 20 - Jan 7 $38",
  )
  tab.click("Bills")
  tab.click("Check how this month's bill was read")
  tab.click("Count it as monthly: Unlimited Plus, Dana · Dec 20 – Jan 7, on this month's bill")
  tab.click("What changed")
  expect tab.texts(css(".likely dd, .overlap h2, .change h3"))
    == ["$62.00", "Plan changed to Unlimited Plus"]
}
