// Explains how far a bill is from the forecast that the family was shown for it.
import ./bill { Bill, Charge }
import ./days { Span }
import ./forecast { likely_total }
import ./money { Cents, dollars, unsigned }
import ./next_bill { expected_charges }
import ./story { short_label }

pub data Expected { phone: Text, name: Text, label: Text, amount: Cents }

// It's saved as it was shown, since its bill may be read differently beside the next one.
pub data Forecast {
  // The text of the bill that it was made from.
  source: Text,
  charges: List<Expected>,
}

pub fn forecast_from(bill: Bill, source: Str) -> Forecast {
  claim result.charges.sum(it => it.amount) == likely_total(bill)

  charges = expected_charges(bill).map(it => Expected {
    phone: it.charge.phone,
    name: it.charge.name,
    label: short_label(it.charge),
    amount: it.next(),
  })

  Forecast { source, charges }
}

// An amount is none if the charge is new, or missing.
pub data Surprise {
  phone: Text,
  label: Text,
  part_of_month: Span? = none,
  expected: Cents?,
  billed: Cents?,
}

pub fn Surprise.amount(self) -> Cents {
  claim result == net(self)

  (@billed else 0) - (@expected else 0)
}

spec fn net(surprise: Surprise) -> Int { (surprise.billed else 0) - (surprise.expected else 0) }

pub fn Surprise.remark(self) -> Text {
  when = @part_of_month.map(span => " for {span.text()}") else ""
  expected = @expected else return "new{when}"
  billed = @billed else return "missing"
  "{dollars(billed)}{when} instead of {dollars(expected)}"
}

pub type Gap {
  pub readonly forecast: Cents,
  pub readonly total: Cents,
  pub readonly surprises: List<Surprise>,
  pub readonly remainder: Cents,
}
  // The surprises and the remainder equal the gap, to the cent.
  claim @surprises.sum(net) + @remainder == @total - @forecast

pub fn gap_between(forecast: Forecast, bill: Bill) -> Gap {
  claim result.total == bill.total and result.forecast == forecast.charges.sum(it => it.amount)

  // The remainder is no plug. It's only what the bill's own charges leave out of its total.
  claim result.remainder == bill.total - bill.charges.sum(it => it.amount)

  // Exact matches go first, so that a second copy or a partial month can't take their place.
  var unmatched = copy bill.charges, unmet = List<Expected>()
  for done, expected in forecast.charges {
    invariant unmatched.sum(it => it.amount) - unmet.sum(it => it.amount)
      == bill.charges.sum(it => it.amount) - forecast.charges[..done].sum(it => it.amount)

    if unmatched.find_where(it => it.amount == expected.amount and is_for(it, expected))
        is some(at) {
      _ = unmatched.remove(at)
    } else {
      unmet.push(expected)
    }
  }

  var surprises = List<Surprise>()
  for done, expected in unmet {
    invariant surprises.sum(net)
        + unmatched.sum(it => it.amount)
        - unmet[done..].sum(it => it.amount)
      == bill.charges.sum(it => it.amount) - forecast.charges.sum(it => it.amount)

    if likeliest_for(expected, unmatched) is some(at) {
      surprises.push(surprise_of(unmatched.remove(at), expected.amount))
    } else {
      surprises.push(Surprise {
        phone: expected.phone,
        label: expected.label,
        expected: expected.amount,
        billed: none,
      })
    }
  }

  surprises.append(unmatched.map(charge => surprise_of(charge, none)))
  Gap {
    forecast: forecast.charges.sum(it => it.amount),
    total: bill.total,
    surprises: surprises.filter(it => it.amount() != 0),
    remainder: bill.unitemized(),
  }
}

// A credit or a discount may have the name of the charge that it's taken off.
fn is_for(charge: Charge, expected: Expected) -> Bool {
  charge.phone == expected.phone
    and charge.name == expected.name
    and (charge.amount < 0) == (expected.amount < 0)
}

fn likeliest_for(expected: Expected, charges: [Charge]) -> Int? {
  charges.find_where(it => is_for(it, expected) and not it.is_partial and not it.is_one_time())
    else charges.find_where(it => is_for(it, expected))
}

fn surprise_of(charge: Charge, expected: Cents?) -> Surprise {
  Surprise {
    phone: charge.phone,
    label: charge.label,
    part_of_month: if charge.is_partial { charge.days } else { none },
    expected,
    billed: charge.amount,
  }
}

pub fn Gap.has_parts(self) -> Bool { not @surprises.is_empty() or @remainder != 0 }

pub fn Gap.amount(self) -> Cents { @total - @forecast }

pub fn Gap.headline(self) -> Text {
  (gap, forecast) = (@amount(), dollars(@forecast))
  if not @has_parts() { return "This bill is just as forecast, at {forecast}." }
  if gap == 0 {
    return "This bill comes to the forecast of {forecast}, but with other charges."
  }

  "This bill is {unsigned(gap)} {if gap > 0 { "above" } else { "below" }} the forecast of {forecast}."
}
