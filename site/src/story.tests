import ./test_helpers/readings { compared, read_dated }

// The story of the largest rise between two bills for Ana's phone.
fn story(earlier: Str, later: Str) -> Story {
  reading = read_dated("Ana 555-010-1111\n{earlier}", "Ana 555-010-1111\n{later}", :to_march)
  tell(compared(reading).changes[0], People { owners: reading.owners })
}

test "a plan change gives both prices, its day, and the part that won't repeat" {
  told = story(
    "Unlimited Start $70",
    "Unlimited Start 2/20-3/7 -$40\nUnlimited Plus (partial) 2/20-3/7 $51.43\nUnlimited Plus $90",
  )
  expect told.title == "Plan changed to Unlimited Plus"
  expect told.explanation
    == "It went from Unlimited Start at $70.00 a month to Unlimited Plus at "
      + "$90.00 a month on Feb 20, which is $20.00 more each month. Just this once, partial months add "
      + "$11.43 to the difference."
}

test "a discount is worth asking about unless it ended on schedule" {
  for on_time in ["Promo 12 of 12 -$5", "Promo ends Mar 7 -$5"] {
    expect story(on_time, "").title == "Promo ended" and not story(on_time, "").is_worth_asking
  }

  expect story("Promo 9 of 12 -$5", "").explanation
    == "It took off $5.00 a month. It had 3 credits still to come, worth $15.00."
  expect story("Promo ends Jun 7 -$5", "").question
    == "Promo of $5.00 a month is gone from Ana's phone. It was meant to run until Jun 7, 2026. "
      + "Please restore it, and credit this month."
  expect story("Promo -$5", "").title == "Promo ended" and story("Promo -$5", "").is_worth_asking
}

test "a discount that gets smaller has shrunk, and a charge that's doubled says so" {
  expect story("Promo -$10", "Promo -$5").title == "Promo shrank"
  expect story("Cloud $5", "Cloud $5\nCloud $5").explanation
    == "It went from $5.00 to $10.00 a month. It's now on the bill 2 times."
}

test "a phone that's paid off is told from payments that just stopped" {
  expect story("Pixel 36 of 36 $20", "").title == "Pixel is finished"
  expect story("Pixel 30 of 36 $20", "").is_worth_asking
}

test "last month's credit makes this bill higher by not repeating" {
  expect story("Courtesy credit -$20", "").explanation
    == "Last month's bill had this credit of $20.00, and this one doesn't."
}

test "an unfamiliar credit that's gone may have been a discount" {
  expect story("Zap credit -$20", "").is_worth_asking
  expect not story("Courtesy credit -$20", "").is_worth_asking
  expect story("Military credit -$20", "").title == "Military credit ended"
}

test "payments that caught up last month haven't got cheaper" {
  told = story("Pixel 1 of 24 $30\nPixel 2 of 24 $30", "Pixel 3 of 24 $30")
  expect told.title == "Pixel caught up on missed months"
  expect told.explanation
    == "It came to $30.00 on this bill, and $60.00 on the last. That's from several months on one "
      + "bill, and not from a new monthly price."
}
