fn kinds(labels: [Str], amount: Int) -> Set<Kind> {
  Set.of(labels.map(label => kind_of(label, amount, false)))
}

test "plans are told from things that are only called plans" {
  plans = ["Unlimited Plus with 30GB hotspot", "Magenta (taxes included)", "Unlimited w/ AutoPay"]
  expect kinds(plans, 7000) == Set.of([Kind.plan])
  expect kinds(["Protection plan", "International plan", "Line access"], 1000)
    == Set.of([Kind.add_on])
  expect kind_of("Device payment plan", 2500, false) == :device
}

test "fees and usage are one-time, and so is the tax on them" {
  fees = [
    "Activation fee",
    "Late payment fee",
    "TravelPass",
    "International calls",
    "Sales tax on purchase",
  ]
  expect kinds(fees, 3500) == Set.of([Kind.one_time])
  expect kinds(["Courtesy credit", "Activation fee refund"], -3500) == Set.of([Kind.one_time])
}

test "a payment isn't a discount" {
  expect kinds(["Payment - thank you", "AutoPay payment", "Credit card payment"], -9000)
    == Set.of([Kind.balance])
  expect kinds(["AutoPay discount", "Device payment promo"], -1000) == Set.of([Kind.discount])
  expect kind_of("Activation credit", -100, true) == :discount
}

test "unknown words aren't guessed at" { expect kind_of("SVC ADJ 4471", 400, false) == :unclear }

test "a plan keeps its name through its partial charges and credits" {
  for label in [
    "Unlimited Start",
    "UNLIMITED START plan",
    "Credit for unused days: Unlimited Start",
  ] {
    expect name_of(label) == "unlimited start"
  }
}

test "the total is told from subtotals and products" {
  expect total_of("Total amount due") == :due and total_of("TOTAL") == :bare
  expect total_of("Total for Maya") == :partial and total_of("Previous amount due") is none
  expect total_of("Total Mobile Protection") is none
}

test "a heading has nothing but a heading's words" {
  expect section_of("One-time charges & credits") == :one_time
  expect section_of("Taxes, fees and surcharges") == :taxes
  expect section_of("One-time upgrade fee") is none and section_of("Credit") is none
}
