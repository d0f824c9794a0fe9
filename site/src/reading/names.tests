import ./danas { doubled, events, forecast, read_danas, upgrade }

test "a credit is for its plan, though it counts its days or says more" {
  for credit in ["Unlimited Start (18 days)", "Unlimited Start, unused portion"] {
    reading = read_danas("{credit} Nov 20 - Dec 7 -$27.00\n{upgrade}")
    expect doubled(reading) == [] and events(reading) == ["plan_changed 3200"]
  }
}

test "a credit for a plan that has a discount's words is no discount" {
  reading = read_danas(
    "Magenta Military $31\nMagenta Military Dec 20 - Jan 7 -$19\nGo5G Military Dec 20 - Jan 7 $38",
    earlier: "Magenta Military $31",
  )
  expect doubled(reading) == [] and forecast(reading) == 6200
}

test "a charge that names its month or counts its days is the same charge a month later" {
  for (was, now) in [("(30 days)", "(31 days)"), ("for November", "for December")] {
    reading = read_danas(
      "Unlimited Start {now} $45\nCloud {now} $4",
      earlier: "Unlimited Start {was} $45\nCloud {was} $3",
    )
    expect events(reading) == ["repriced 100"] and forecast(reading) == 4900
  }
}
