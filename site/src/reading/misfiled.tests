// A monthly line may come after the one-time charges, with no heading of its own.
import random
import ../money { dollars }
import ../test_helpers/charges { on }
import ../test_helpers/lines { dana, december, november, start }
import ../test_helpers/readings { doubled, events, forecast, read_danas, read_texts }
import ./both { Pasted, read_bills }

const fee = "One-time charges\nUpgrade fee $35.00"

test "a plan that's still billed goes on, though it comes after the one-time charges" {
  for dates in ["Dec 8 - Jan 7", ""] {
    reading = read_danas(
      "{start}\nTaxes and fees $4.00",
      "{fee}\nUnlimited Start {dates} $45.00\nTaxes and fees $4.00",
    )
    expect forecast(reading) == 4900
    expect events(reading) == ["one_time 3500"] and doubled(reading) == []
  }
}

test "a second copy among the one-time charges is one-time" {
  usual = "{start}\nMobile Protect $17.00"
  reading = read_danas(usual, "{usual}\nOne-time charges\nMobile Protect $17.00")
  expect forecast(reading) == 6200 and events(reading) == ["one_time 1700"]
}

table Usual | last_month: Str         | this_month: Str         | cents: Int {
  plan      | "Unlimited Start"       | "Unlimited Start"       | 4500
  add_on    | "Mobile Protect"        | "Mobile Protect"        | 1700
  odd_one   | "Zing Nov 8 - Dec 7"    | "Zing"                  | 600
  device    | "Pixel payment 3 of 24" | "Pixel payment 4 of 24" | 3000
  discount  | "Mobile Protect promo"  | "Mobile Protect promo"  | -500
  tax       | "State tax"             | "State tax"             | 400
}

fn Usual.billed(self, dates: Str = "") -> Text { "{@this_month} {dates} {dollars(@cents)}" }

fn last_months(lines: [Usual]) -> Text {
  lines.map(it => "{it.last_month} {dollars(it.cents)}").join("\n")
}

test "wherever a fee and its heading come among the usual lines, the fee is the only change" (
  is_dated: Set<Usual>,
  below: u8,
  seed: u32,
) {
  set_time_limit(120s)
  var lines =
    Usual.all.map(it => it.billed(dates: if is_dated.has(it) { "Dec 8 - Jan 7" } else { "" }))
  var order = random.new(seed)
  order.shuffle(edit lines)
  lines.insert(Int(below) % (lines.size + 1), fee)
  reading = read_danas(last_months(Usual.all), lines.join("\n"))
  expect forecast(reading) == Usual.all.sum(it => it.cents)
  expect events(reading) == ["one_time 3500"] and doubled(reading) == []
}

// Each of these is a reason to believe the heading.
type Doubt =
  | is_new
  | was_on_another_phone
  | was_one_time
  | was_for_part_of_a_month
  | has_a_new_price
  | says_one_time
  | is_for_part_of_a_month
  | is_dated_last_month
  | has_a_day_of_last_month
  | names_last_month

test "whatever its kind, a line stays one-time if anything but its heading says so" {
  (line, doubt) = (each(Usual.all), each(Doubt.all))
  earlier = match doubt {
    :is_new => ""
    :was_on_another_phone => "Leo 555-010-2222\n{last_months([line])}"
    :was_one_time => "One-time charges\n{last_months([line])}"
    :was_for_part_of_a_month => "{line.this_month} Nov 20 - Dec 7 {dollars(line.cents)}"
    :has_a_new_price => "{line.last_month} {dollars(line.cents + 1)}"
    else => last_months([line])
  }

  later = line.billed(dates: match doubt {
    :says_one_time => "(one-time)"
    :is_for_part_of_a_month => "Dec 10 - Jan 7"
    :is_dated_last_month => "Nov 8 - Dec 7"
    :has_a_day_of_last_month => "Nov 8"
    :names_last_month => "(November)"
    else => ""
  })

  expect forecast(read_danas(earlier, "{fee}\n{later}")) == 0
}

test "however many copies of a line there are, and wherever they are, one is forecast" {
  (line, above, below) = (each(Usual.all), each(0..2), each(1..4))
  copy_of_it = "{line.billed()}\n"
  later = "{copy_of_it.repeat(above)}{fee}\n{copy_of_it.repeat(below)}"
  expect forecast(read_danas(last_months([line]), later)) == line.cents
}

test "an unfamiliar line needs a sign that it's monthly, since a fee may be on both bills" {
  expect forecast(read_danas("Screen repair $99", "{fee}\nScreen repair $99")) == 0
  for line in ["Experience More Dec 8 - Jan 7 $45", "Experience More $45/mo"] {
    reading = read_danas("Experience More $45", "{fee}\n{line}")
    expect forecast(reading) == 4500 and events(reading) == ["one_time 3500"]
  }
}

test "a line may name its own month, but may not repeat a count or be an adjustment" {
  expect forecast(read_danas(start, "{fee}\nUnlimited Start (December) $45")) == 4500
  expect forecast(read_danas(start, "{fee}\nUnlimited Start adjustment $45")) == 0
  for later in ["Pixel 22 of 24 $30", "Pixel 23 of 24 $30\nPixel 24 of 24 $30"] {
    expect forecast(read_danas("Pixel 22 of 24 $30", "{fee}\n{later}")) == 0
  }
}

test "the account's line is monthly too, even under a phone's fees, unless it's billed there again" {
  (cloud, danas) = ("Cloud storage $6", "{dana}\n{start}")
  for later in [
    "{fee}\n{cloud}\n{danas}",
    "{danas}\n{fee}\n{cloud}",
    "{cloud}\n{danas}\n{fee}\n{cloud}",
  ] {
    expect forecast(read_texts("{november}\n{cloud}\n{danas}", "{december}\n{later}")) == 5100
  }
}

test "the family's corrections count, on either bill" {
  var earlier = Pasted { text: "{november}\nZing $6" }
  var later = Pasted { text: "{december}\n{fee}\nZing $6" }
  reading = read_bills(earlier, later, on(12, 31))
  earlier.corrections[reading.earlier.lines[0].key] = :add_on
  expect forecast(read_bills(earlier, later, on(12, 31))) == 600
  later.corrections[reading.later.lines[1].key] = :one_time
  expect forecast(read_bills(earlier, later, on(12, 31))) == 0
}
