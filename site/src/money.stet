// Money is counted in whole cents, so that no sum is ever rounded.
pub type Cents = Int

// A single figure on a bill, which is less than ten million dollars either way.
pub type Amount = Cents where -1_000_000_000 < it < 1_000_000_000

// Writes an amount without its sign, for a sentence whose words give the direction.
pub fn unsigned(amount: Cents) -> Text {
  "${(amount.abs() / 100).with_commas()}.{(amount.abs() % 100).zero_pad(2)}"
}

pub fn dollars(amount: Cents) -> Text {
  if amount < 0 { "−{unsigned(amount)}" } else { unsigned(amount) }
}

// Writes a difference, which has a sign whichever way it goes.
pub fn signed(amount: Cents) -> Text {
  if amount > 0 { "+{unsigned(amount)}" } else { dollars(amount) }
}

pub fn more_or_less(amount: Cents) -> Text {
  "{unsigned(amount)} {if amount < 0 { "less" } else { "more" }}"
}

// Works out part / whole of an amount, to the nearest cent. A credit rounds as its charge does.
pub fn prorate(amount: Cents, part: Int, whole: Int) -> Cents {
  require part >= 0 and whole > 0
  claim (result * whole - amount * part).abs() * 2 <= whole

  size = (amount.abs() * part * 2 + whole) / (whole * 2)
  if amount < 0 { -size } else { size }
}

expect dollars(123_456) == "$1,234.56" and dollars(-5) == "−$0.05"
expect signed(700) == "+$7.00" and signed(-700) == "−$7.00" and signed(0) == "$0.00"
expect prorate(7000, 16, 31) == 3613 and prorate(-7000, 16, 31) == -3613
