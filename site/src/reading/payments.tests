// The payment of an earlier bill, however it's worded.
import ../bill { Kind }
import ../money { dollars }
import ../test_helpers/charges { on }
import ../test_helpers/lines { dana, december, november, start }
import ../test_helpers/readings { events, forecast, read_texts }
import ./both { Pasted, Reading, read_bills }

// Both bills begin with the same summary, and then Dana's plan rises by $4.00.
fn after_summary(summary: Str, unpaid: Int = 0) -> Reading {
  discount = "AutoPay discount -$5.00"
  read_texts(
    "{november}\n{summary}\n{dana}\n{start}\n{discount}\nTotal due ${40 + unpaid}",
    "{december}\n{summary}\n{dana}\nUnlimited Start $49.00\n{discount}\nTotal due ${44 + unpaid}",
  )
}

test "a payment that's the same on both bills isn't forecast as a discount" {
  paid = each("Payments and credits", "Paid by credit card", "AutoPay - Thank you", "AutoPay 12/02")
  reading = after_summary("Previous balance $40.00\n{paid} -$40.00")
  expect forecast(reading) == 4400 and events(reading) == ["repriced 400"]
  expect reading.later.bill.unitemized() == 0
}

test "nor is one that leaves some of the balance unpaid" {
  reading = after_summary("Previous balance $40.00\nPayments and credits -$30.00", unpaid: 10)
  expect forecast(reading) == 4400 and events(reading) == ["repriced 400"]
  expect reading.later.bill.unitemized() == 0
}

table Balance | text: Str {
  previous    | "Previous balance"
  bill        | "Previous bill"
  due         | "Prior amount due"
  last_total  | "Last month's total"
  forward     | "Balance forward"
}

// Words that don't speak of paying can only be known by their amount.
table Payment  | text: Str                      | speaks_of_paying: Bool {
  received     | "Payment received"             | true
  with_credits | "Payments and credits"         | true
  by_card      | "Paid by credit card"          | true
  card         | "Payment - credit card"        | true
  thanks       | "AutoPay - Thank you"          | true
  spaced       | "Auto Pay"                     | true
  from_savings | "AutoPay from savings account" | true
  summed       | "Total payments"               | true
  told         | "You paid"                     | true
  bank         | "Visa 4417"                    | false
  only_thanks  | "Thank you"                    | false
  credits      | "Credits"                      | false
}

table Discount | text: Str {
  autopay      | "AutoPay discount"
  paperless    | "AutoPay and paperless billing"
  loyalty      | "Loyalty credit"
  promo        | "Bill pay promo"
  on_the_plan  | "Unlimited Start credit"
}

type Unpaid = Int where 0 <= it <= 39
type DayOfMonth = Int where 1 <= it <= 30

data Summary {
  balance: Balance,
  payment: Payment,
  unpaid: Unpaid,
  paid_on: DayOfMonth?,
  has_cells_apart: Bool,
}

fn Summary.owed(self) -> Int {
  if @payment.speaks_of_paying { @unpaid } else { 0 }
}

fn Summary.printed(self, month: Int) -> Text {
  gap = if @has_cells_apart { "\n" } else { " " }
  date = @paid_on.map(day => "{month}/{day}") else ""
  [@balance.text, "$40.00", "\n{@payment.text}", date, dollars((@owed() - 40) * 100)].join(gap)
}

test "however a balance was paid, only what's unpaid is charged, and only the plan is forecast" (
  summary: Summary,
  is_below_the_phone: Bool,
) {
  set_time_limit(120s)
  [earlier, later] = [(november, 11, 45), (december, 12, 49)].map(((period, month, price)) => {
    // Just "AutoPay" is a discount too, once the balance has had its payment.
    (above, phone) = (summary.printed(month), "{dana}\nUnlimited Start ${price}")
    lines = if is_below_the_phone {
      "{phone}\n{above}\nAutoPay -$5"
    } else {
      "{above}\nAutoPay -$5\n{phone}"
    }

    "{period}\n{lines}\nTotal due ${price - 5 + summary.owed()}"
  }) else panic("two bills were printed")

  reading = read_texts(earlier, later)
  expect forecast(reading) == 4400 and events(reading) == ["repriced 400"]
  expect reading.earlier.bill.unitemized() == 0 and reading.later.bill.unitemized() == 0
}

test "a credit that names a plan or a discount stays monthly, even if it equals the balance above it" {
  (balance, discount, owed) = (each(Balance.all), each(Discount.all), each(3, 40))
  summary = "{balance.text} ${owed}\n{discount.text} -$3"
  expect forecast(after_summary(summary, unpaid: owed - 3)) == 4100
}

test "so does a credit that isn't directly below a balance, or neither equals it nor speaks of paying" {
  for lines in ["Cloud storage $0\nAutoPay -$3", "Account charges\nAutoPay -$3", "Referral -$3"] {
    expect forecast(after_summary("Previous balance $40\n{lines}", unpaid: 37)) == 4100
  }
}

test "a payment that's given twice counts once" {
  paid = each("Total payments", "You paid")
  reading = after_summary("Previous balance $40\n{paid} -$30\nPayment received -$30", unpaid: 10)
  expect reading.later.bill.unitemized() == 0 and forecast(reading) == 4400
}

test "what's left after a payment counts once, wherever it's given" {
  for summary in [
    "Previous balance $40\nPaid by credit card -$30\nBalance forward $10",
    "Previous balance $40\nPast due $10\nPaid by credit card -$30",
  ] {
    expect after_summary(summary, unpaid: 10).later.bill.unitemized() == 0
  }
}

test "a balance or its payment may have been corrected by hand" {
  (owed, key, kind) = each(
    ("Previous balance", "|Payments and credits|-4500|1", Kind.balance),
    ("Previous balance", "|Payments and credits|-4500|1", Kind.one_time),
    ("Brought over", "|Brought over|4500|1", Kind.balance),
  )
  [earlier, later] = [november, december].map(period => Pasted {
    text: "{period}\n{owed} $45\nPayments and credits -$45\n{start}\nTotal due $45",
    corrections: Map.of([(Text(key), kind)], it => it),
  }) else panic("two bills were printed")

  reading = read_bills(earlier, later, on(12, 31))
  expect forecast(reading) == 4500 and reading.later.bill.unitemized() == 0
}

test "a balance that's given in a sentence goes with its payment" {
  paid = each("You paid", "Payments and credits")
  reading = after_summary("Your previous balance was $40\n{paid} -$40")
  expect forecast(reading) == 4400 and reading.later.bill.unitemized() == 0
}

test "a balance of nothing has no payment, so a discount below it stays monthly" {
  expect forecast(after_summary("Previous balance $0.00\nAutoPay credit -$3", unpaid: -3)) == 4100
}
