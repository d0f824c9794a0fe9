import ../money

fn amount(text: Str) -> Int? { read_amount(text)?.0 }

test "amounts are read in cents" {
  expect amount("$70.00") == 7000 and amount("70.05") == 7005 and amount("$7") == 700
  expect amount("$1,234.56") == 123_456 and amount("+$5.00") == 500 and amount("$ 5.00") == 500
}

test "every way of writing a credit is negative" {
  for text in ["-$5.25", "$-5.25", "-5.25", "($5.25)", "$(5.25)", "5.25-", "$5.25 CR", "5.25cr"] {
    expect amount(text) == -525
  }
}

test "other numbers aren't amounts" {
  for text in [
    "", "$", "15", "2.5", "1.50GB", "6.25%", "555.01.1234", "$99999999.00", "($5.00 left)",
  ] {
    expect amount(text) is none
  }
}

test "any amount reads back as the page writes it" (cents: Amount) {
  expect amount(money.dollars(cents).replace("−", "-")) == cents
}

test "a phone number has one spelling" {
  for text in ["(555) 010-1234", "555-010-1234", "555.010.1234", "5550101234", "+1 555 010 1234"] {
    expect read_phone(text)?.0 == "(555) 010-1234"
  }

  expect read_phone("***-***-1234")?.0 == "(xxx) xxx-1234"
  expect read_phone("555010123456") is none and read_phone("**********") is none
}

test "an installment is told from a date" {
  expect read_installment("14 of 36")?.0 == Installment { number: 14, out_of: 36 }
  expect read_installment("3/24")?.0 == Installment { number: 3, out_of: 24 }
  for text in ["3/7", "3/24/26", "37 of 36", "0 of 36"] { expect read_installment(text) is none }
}
