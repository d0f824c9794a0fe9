import ../test_helpers/charges { on, span }

fn day(text: Str) -> Day? { (try read_date(text)).0.day_near(on(3, 1)) }

fn days_in(text: Str, near: Day = on(3, 1)) -> Span? { (try read_span(text)).0.span_near(near) }

fn ending(text: Str) -> Day? { (try read_ending(text)).0.day_ahead_of(on(3, 1)) }

test "a date is read in each of its forms" {
  for text in [
    "Mar 7", "MARCH 7th, 2026", "Mar. 7 2026", "7 Mar 2026", "3/7", "03/07/26", "2026-03-07",
  ] {
    expect day(text) == on(3, 7)
  }
}

test "what only looks like a date isn't one" {
  for text in ["Feb 30", "13/1", "Market 7", "Mar 7.50", "15 Mar", "May", "3/7/1026"] {
    expect day(text) is none
  }
}

test "an amount after a date isn't its year or the end of a span" {
  expect read_date("Mar 7 2025.00")?.1 == " 2025.00"
  expect days_in("Mar 8 - 20.00") is none
}

test "a span is read in each of its forms" {
  for text in [
    "Mar 8 - Mar 19",
    "3/8-3/19",
    "Mar 8 to Mar 19, 2026",
    "Mar 8-19",
    "3/8/26 thru 3/19",
  ] {
    expect days_in(text) == span(on(3, 8), on(3, 19))
  }
}

test "a span can cross New Year, whichever end has the year" {
  expected = span(on(1, 1) - 12, on(1, 7))
  expect days_in("Dec 20 - Jan 7") == expected
  expect days_in("Dec 20 - Jan 7, 2026", near: 0) == expected
  expect days_in("Dec 20, 2025 - Jan 7", near: 0) == expected
  expect days_in("3/9/26 - 3/8/26") is none
}

test "an expiry date looks ahead" {
  expect ending("ends Dec 7") == on(12, 7) and ending("Expired on Feb 7") == on(2, 7)
  expect ending("through June 2026") == on(6, 30)
}
