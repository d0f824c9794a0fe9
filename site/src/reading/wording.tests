fn kinds(labels: [Str], is_credit: Bool = false) -> Set<Kind> {
  Set.of(labels.map(label => kind_of(label, is_credit: is_credit, has_count: false)))
}

test "plans are told from things that are only called plans" {
  plans = ["Unlimited Plus with 30GB hotspot", "Magenta (taxes included)", "Unlimited w/ AutoPay"]
  expect kinds(plans) == Set.of([Kind.plan])
  expect kinds(["Protection plan", "International plan", "Line access"]) == Set.of([Kind.add_on])
  expect kind_of_words("Device payment plan") == :device
}

test "fees and usage are one-time, and so is the tax on them" {
  fees = [
    "Activation fee",
    "Late payment fee",
    "TravelPass",
    "International calls",
    "Sales tax on purchase",
  ]
  expect kinds(fees) == Set.of([Kind.one_time])
  expect kinds(["Courtesy credit", "Activation fee refund"], is_credit: true)
    == Set.of([Kind.one_time])
}

test "a payment isn't a discount" {
  expect kinds(["Payment - thank you", "AutoPay payment", "Credit card payment"], is_credit: true)
    == Set.of([Kind.balance])
  expect kinds(["AutoPay discount", "Device payment promo"], is_credit: true)
    == Set.of([Kind.discount])
  expect kind_of("Activation credit", is_credit: true, has_count: true) == :discount
}

test "unknown words aren't guessed at" { expect kind_of_words("SVC ADJ 4471") == :unclear }

test "a plan keeps its name through its partial charges and credits" {
  for label in [
    "Unlimited Start",
    "UNLIMITED START plan",
    "Credit for unused days: Unlimited Start",
  ] {
    expect name_of(label) == "unlimited start"
  }
}

test "the total is told from subtotals and products" {
  expect total_of("Total amount due") == :due and total_of("TOTAL") == :bare
  expect total_of("Total for Maya") == :partial and total_of("Previous amount due") is none
  expect total_of("Total Mobile Protection") is none
}

test "a heading has nothing but a heading's words" {
  expect section_of("One-time charges & credits") == :one_time
  expect section_of("Taxes, fees and surcharges") == :taxes
  expect section_of("One-time upgrade fee") is none and section_of("Credit") is none
}
