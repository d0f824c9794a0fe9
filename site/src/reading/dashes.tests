// A dash that's set apart from its amount may be a minus, or only a dash.
import ../bill { Kind }
import ../cautions { cautions }
import ../comparison { compare }
import ../people { People }
import ./danas { forecast, read_danas }

test "a discount's dash is a minus, and a plan's isn't" {
  lines = "Unlimited Start - $45.00\nLoyalty promo - $5.00\nTotal due $40.00"
  reading = read_danas(lines, earlier: lines)
  for bill in [reading.earlier.bill, reading.later.bill] {
    expect bill.charges.map(it => (it.kind, Int(it.amount)))
      == [(Kind.plan, 4500), (Kind.discount, -500)]
    expect bill.total == 4000
  }

  expect forecast(reading) == 4000
  expect cautions(compare(reading.earlier.bill, reading.later.bill), People {}, reading) == []
}
