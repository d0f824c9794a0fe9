import ./money { dollars }

test "a promise is read however it's usually typed" {
  typed = ["20", " $20 ", "$ 20", "20.", "20.5", "20.05", ".5", "0.01", "1,234.50"]
  expect typed.filter_map(read_promise) == [2000, 2000, 2000, 2000, 2050, 2005, 50, 1, 123_450]
}

test "anything but an amount above $0.00 is refused" {
  for typed in [
    "abc", "0", "0.00", "-5", "$-5", "−5", "(5)", "5-", "5 CR", "0.001", "1.234", "12,50", "1e3",
    "20 30", "20 dollars", "5%", "$", "$$5", ".", "1.2.3", "99999999999999999999",
  ] {
    expect read_promise(typed) is none
  }
}

test "any promise reads back as it's shown" (promise: Promise) {
  expect read_promise(dollars(promise)) == promise
}
