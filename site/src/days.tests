import ./test_helpers/charges { on, span }

test "a span counts both of its ends" {
  expect span(on(2, 20), on(3, 7)).length() == 16
  expect span(on(2, 20), on(3, 7)).text() == "Feb 20 – Mar 7"
  expect span(on(2, 20), on(2, 20)).text() == "Feb 20"
}

test "a billing month ends the day before its date comes round again" {
  expect month_starting(on(2, 8)) == span(on(2, 8), on(3, 7))
  expect month_ending(on(3, 7)) == span(on(2, 8), on(3, 7))
  expect month_ending(on(2, 28)) == span(on(2, 1), on(2, 28))
}

test "spans that only touch share no days" {
  march = span(on(3, 1), on(3, 31))
  expect march.shared_with(span(on(4, 1), on(4, 9))) is none
  expect march.shared_with(span(on(3, 31), on(4, 9))) == span(on(3, 31), on(3, 31))
}
