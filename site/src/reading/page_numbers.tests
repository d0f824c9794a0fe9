// A PDF's text brings its page numbers with it, and "1 of 2" looks like a count of payments.
import ../bill { Kind }
import ../test_helpers/charges { on }
import ../test_helpers/lines { dana, december, new_plan, november, start }
import ../test_helpers/readings { doubled, events, forecast, read_danas, read_texts }
import ./both { Pasted, Reading, read_bills }

test "a page number below a new plan doesn't hide its doubled days" {
  reading = read_danas(start, "{start}\n{new_plan}\n1 of 2\nTotal due $84.84")
  expect doubled(reading) == ["Dec 20 – Jan 7"] and forecast(reading) == 6500
}

test "it doesn't make a fee monthly, or end a plan or an add-on" {
  expect forecast(read_danas(start, "{start}\nActivation fee $35.00\n1 of 2")) == 4500

  protect = "Mobile Protect $17.00"
  for later in ["{start}\n2 of 2\n{protect}", "{start}\n{protect}\n2 of 2"] {
    expect forecast(read_danas("{start}\n{protect}", later)) == 6200
  }
}

test "a count below a device's payment still counts it" {
  lines = "{start}\nPixel 9 payment $30.00"
  expect forecast(read_danas("{lines}\n23 of 24", "{lines}\n24 of 24")) == 4500
}

// What Dana's bills say, with a bar between the cells of a line, and what they should come to.
data Story { earlier: List<Text>, later: List<Text>, doubled: List<Text>, next: Int }

fn upgrade(was: Str, now: Str, credit: Str? = none) -> Story {
  var later: List<Text> = ["{was}|$45", "{now}|Dec 20 - Jan 7|$39.84"]
  if credit is some(words) { later.push("{words}|Dec 20 - Jan 7|-$27.58") }
  Story {
    earlier: ["{was}|$45"],
    later,
    doubled: if credit is none { ["Dec 20 – Jan 7"] } else { [] },
    next: 6500,
  }
}

fn stories() -> List<Story> {
  usual: List<Text> = [
    "Unlimited Start|$45",
    "Mobile Protect|$17",
    "State tax|$4",
    "Taxes and fees",
    "MCTD|$1",
  ]
  [
    upgrade("Unlimited Start", "Unlimited Plus"),
    upgrade("Unlimited Start", "Experience Beyond"),
    upgrade("Experience More", "Experience Beyond"),
    upgrade("Unlimited Start", "Unlimited Plus", credit: "Unlimited Start"),
    upgrade("Unlimited Start", "Unlimited Plus", credit: "Credit for unused days"),
    upgrade("Experience More", "Experience Beyond", credit: "Experience More"),
    Story { earlier: usual, later: usual + ["Activation fee|$35"], doubled: [], next: 6700 },
  ]
}

fn read_lines(earlier: [Text], later: [Text]) -> Reading {
  read_texts(earlier.join("\n").replace("|", " "), later.join("\n").replace("|", " "))
}

test "a page may end after any line or cell of either bill, and every answer stays the same" {
  set_time_limit(120s)
  (story, has_cells_apart) = (each(stories()), each(false, true))
  [earlier, later] = [(november, story.earlier), (december, story.later)].map(((period, lines)) => {
    text = "{period}\nDana|555-010-4417\n{lines.join("\n")}"
    text.replace("|", if has_cells_apart { "\n" } else { " " }).lines().map(it => Text(it))
  }) else panic("two bills were printed")

  plain = events(read_lines(earlier, later))
  for number in ["1 of 2", "2 of 2", "Page 2 of 3", "1 of 3\n2 of 3"] {
    for at in 0..=earlier.size + later.size {
      var lines = earlier + later
      lines.insert(at, number)
      cut = if at <= earlier.size { earlier.size + 1 } else { earlier.size }
      reading = read_lines(lines[..cut], lines[cut..])
      expect (doubled(reading), forecast(reading), events(reading))
        == (story.doubled, story.next, plain)
    }
  }
}

test "a page number doesn't join two people's plans on a bill that has only names" {
  lines = "Mom\n{start}\nKid\n1 of 2\n{start}"
  expect doubled(read_texts("{lines}\n{november}", "{lines}\n{december}")) == []
}

test "nor does any count that's alone on its line change a line that's known by its words" {
  (line, count) = (
    each(start, "Mobile Protect $17", "State tax $4", "Late payment fee $7"),
    each("3 of 24", "24 of 24", "3/24"),
  )
  (plain, counted) = (read_danas(line, line), read_danas(line, "{line}\n{count}"))
  expect counted.later.bill == plain.later.bill
}

test "below a payment, a discount or an unfamiliar line, a count means what it would on that line" {
  line = each(
    "Pixel 9 $30",
    "OnePlus 12 $30",
    "Phone payment plan $30",
    "Trade-in credit -$20",
    "Netflix credit -$5",
    "Zing $6",
  )

  // With the plan on the account, a phone's costliest unfamiliar line could be taken for its own.
  above = "Family plan $90\n{dana}\n{line}"
  [below, beside] = ["\n", " "].map(gap => {
    read_texts("{november}\n{above}{gap}23 of 24", "{december}\n{above}{gap}24 of 24")
  }) else panic("two layouts were read")

  expect below.later.bill == beside.later.bill and forecast(below) == 9000
  expect forecast(read_danas(start, "{start}\nZing $30\n1 of 3")) == 7500
}

test "a page number doesn't end an unfamiliar line that the family has called an add-on" {
  later = Pasted {
    text: "{december}\n{start}\nZing $6\n2 of 2",
    corrections: Map.of([(Text("|Zing|600|1"), Kind.add_on)], it => it),
  }

  expect forecast(read_bills(Pasted { text: "{november}\n{start}" }, later, on(12, 31))) == 5100
}

test "a page number below a phone's heading doesn't give its plan to the phone above" {
  heading = each("Marcus 555-010-8230", "Marcus - iPhone 15 555-010-8230", "Line 2")
  (above, below) = ("{start}\n{heading} $45", "{start}\nTotal due $90")
  reading = read_danas("{above}\n{below}", "{above}\n1 of 2\n{below}")
  expect doubled(reading) == [] and events(reading) == [] and forecast(reading) == 9000
}

test "nor does it make a payment a discount" {
  paid = "Previous balance $45\nPayment received -$20\nPayment received -$25\n1 of 2"
  expect forecast(read_danas(start, "{start}\n{paid}")) == 4500
}
