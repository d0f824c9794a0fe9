import random
import ../test_helpers/carriers { part }
import ../test_helpers/charges { on, span }
import ../test_helpers/lines { december, november, start }
import ../test_helpers/readings { doubled, events, forecast, read_danas, read_texts }

test "a credit for a plan's old price doesn't end it at its new one" {
  lines = ["Unlimited $31", "Unlimited Dec 20 - Jan 7 -$19", "Unlimited Dec 20 - Jan 7 $38"]
  for in_order in [lines.join("\n"), lines.reversed().join("\n")] {
    reading = read_danas("Unlimited $31", in_order)
    expect forecast(reading) == 6200 and doubled(reading) == []
  }
}

test "a plan or an add-on goes on once a second copy of it is refunded" {
  usual = "{start}\nMobile Protect $17"
  refunds = "Unlimited Start refund -$45\nMobile Protect Dec 8 - Jan 7 -$17"
  reading = read_danas(usual, "{usual}\n{usual}\n{refunds}")
  expect forecast(reading) == 6200 and events(reading) == [] and doubled(reading) == []
}

test "a plan goes on once a change that was made by mistake is refunded" {
  reading = read_danas(
    start,
    "{start}\nUnlimited Plus Dec 20 - Jan 7 $38\nUnlimited Plus Dec 20 - Jan 7 -$38",
  )
  expect forecast(reading) == 4500 and events(reading) == []
}

test "a plan's charge that's refunded in two halves isn't forecast" {
  for (mistake, half) in [
    (start, "Unlimited Start Dec 8 - Jan 7 -$22.50"),
    ("Unlimited Plus Dec 20 - Jan 7 $38", "Unlimited Plus Dec 20 - Jan 7 -$19"),
  ] {
    reading = read_danas(start, "{start}\n{mistake}\n{half}\n{half}")
    expect forecast(reading) == 4500 and events(reading) == [] and doubled(reading) == []
  }
}

test "a phone's only plan goes on after a month's refund that has no dates" {
  expect forecast(read_danas(start, "{start}\nUnlimited Start refund -$45")) == 4500
}

// Two of these have one name, so that a change may be to just the price.
table Plan    | title: Str        | daily: Int {
  start       | "Unlimited Start" | 100
  dearer      | "Unlimited Start" | 200
  much_dearer | "Unlimited Start" | 300
  plus        | "Unlimited Plus"  | 200
}

// A slip is a charge that's made by mistake, and refunded.
type Step = change(Plan) | slip(Plan)
type Delay = Int where 1 <= it <= 30

fn rest_of_month(plan: Plan, delay: Int, sign: Int) -> Text {
  part(plan.title, plan.daily * sign, span(on(12, 8) + delay, on(12, 8) + 30))
}

test "whatever is changed and given back in a month, the plan that's left is forecast, once" (
  first: Plan,
  steps: Map<Delay, Step>,
  is_dated: Bool,
  is_first_billed_twice: Bool,
  seed: u32,
) {
  set_time_limit(120s)
  whole = if is_dated {
    rest_of_month(first, 0, 1)
  } else {
    "{first.title} ${first.daily * 31 / 100}\n"
  }

  var lines: List<Text> = [whole], current = first
  if is_first_billed_twice { lines.extend([whole, rest_of_month(first, 0, -1)]) }
  for delay in steps.keys().sorted() {
    match steps[delay] {
      :change(plan) => {
        lines.extend([rest_of_month(current, delay, -1), rest_of_month(plan, delay, 1)])
        current = plan
      }
      :slip(plan) => lines.extend([rest_of_month(plan, delay, 1), rest_of_month(plan, delay, -1)])
    }
  }

  var order = random.new(seed)
  order.shuffle(edit lines)
  reading = read_danas(start, lines.join(""))
  expect forecast(reading) == current.daily * 31 and doubled(reading) == []
}

test "a new price is forecast on a bill that's in advance too, whichever month heads it" {
  pieces = "Unlimited Nov 20 - Dec 7 -$18\nUnlimited Nov 20 - Dec 7 $36\nUnlimited $60"
  for (before, now) in [(november, december), ("Billing period Oct 8 - Nov 7, 2026", november)] {
    reading = read_texts("{before}\nUnlimited $30", "{now}\n{pieces}")
    expect forecast(reading) == 6000 and doubled(reading) == []
  }
}

type Percent = Int where 1 <= it <= 99

test "however its refund is cut up, a second copy or a mistaken change isn't forecast" (
  change: Delay?,
  cuts: Set<Percent>,
  seed: u32,
) {
  set_time_limit(120s)
  (title, daily) = if change is none { ("Unlimited Start", 100) } else { ("Unlimited Plus", 200) }
  days = span(on(12, 8) + (change else 0), on(12, 8) + 30)
  edges = ([0, 100] + cuts.map(it => Int(it))).sorted()
  var lines: List<Text> = [rest_of_month(:start, 0, 1), part(title, daily, days)]
  for at in 1..edges.size {
    lines.push(part(title, (edges[at - 1] - edges[at]) * daily / 100, days))
  }

  var order = random.new(seed)
  order.shuffle(edit lines)
  reading = read_danas(start, lines.join(""))
  expect forecast(reading) == 3100 and doubled(reading) == []
}
