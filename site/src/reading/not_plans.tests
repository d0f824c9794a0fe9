// Puts a line that isn't a plan beside a real plan change, and has the family say so.
import ../money { dollars }
import ../test_helpers/charges { on }
import ../test_helpers/readings { Periods, forecast, overlaps_in }
import ./both { Pasted, Reading, read_bills }
import ./items { plan_key }

table Impostor | text: Str {
  payments     | "iPhone 16 payment plan"
  adjustment   | "Plan rate adjustment"
  nameless     | "Plan change charge"
  old_plans    | "Unlimited Start adjustment"
  new_plans    | "Unlimited Plus plan change"
  unfamiliar   | "Flex Max"
}

table Dates | earlier: Str     | later: Str {
  undated   | ""               | ""
  whole     | "Mar 8 - Apr 7"  | "Apr 8 - May 7"
  partial   | "Mar 25 - Apr 7" | "Apr 25 - May 7"
}

table Heading | text: Str {
  absent      | ""
  monthly     | "Monthly charges"
  one_time    | "One-time charges"
}

table Credit | text: Str {
  missing    | ""
  named      | "Unlimited Start Mar 20 - Apr 7 -$27.58"
  nameless   | "Credit for unused days Mar 20 - Apr 7 -$27.58"
}

type Price = Int where 1 <= it <= 9000
data Extra { dates: Dates, heading: Heading, price: Price, is_on_last_bill: Bool }

const danas_number = "(555) 010-4417"

fn read(label: Str, extra: Extra, credit: Credit, said: [Text], sams: Str = "") -> Reading {
  line = "{extra.heading.text}\n{label} {dollars(extra.price)}"
  earlier = "{Periods.to_april.earlier}\nDana {danas_number}\nUnlimited Start $45\n"
    + if extra.is_on_last_bill { "{line} {extra.dates.earlier}" } else { "" }
  later = "{Periods.to_april.later}\nDana {danas_number}\nUnlimited Plus Mar 20 - Apr 7 $39.84\n"
    + "Unlimited Plus Apr 8 - May 7 $65\n{credit.text}\n{line} {extra.dates.later}\n{sams}"
  not_plans = Set.of(said.map(it => plan_key(danas_number, it)))
  read_bills(Pasted { text: earlier }, Pasted { text: later }, on(5, 1), not_plans: not_plans)
}

fn doubled_by_phone(reading: Reading) -> List<Text> {
  overlaps_in(reading).map(it => "{it.phone} {it.days.text()}")
}

test "once a line is said not to be a plan, just the days that two real plans billed are listed" (
  impostor: Impostor,
  extra: Extra,
  credit: Credit,
) {
  set_time_limit(120s)
  expect doubled_by_phone(read(impostor.text, extra, credit, [impostor.text]))
    == if credit == :missing { ["{danas_number} Mar 20 – Apr 7"] } else { [] }
}

test "a line that isn't a plan is forecast as an unfamiliar one would be" (
  impostor: Impostor,
  drawn: Extra,
  credit: Credit,
) {
  set_time_limit(120s)

  // This is too little for an unfamiliar line to be taken for a plan.
  extra = Extra { ..drawn, price: 1 + drawn.price % 1000 }
  expect forecast(read(impostor.text, extra, credit, [impostor.text]))
    == forecast(read("Zing", extra, credit, []))
}

test "what's said of one phone's line doesn't hide another phone's days" (
  impostor: Impostor,
  extra: Extra,
) {
  set_time_limit(120s)
  sams = "Sam 555-010-1111\nMonthly charges\n{impostor.text} Apr 20 - May 7 $39\nEssentials $45"
  expect doubled_by_phone(read(impostor.text, extra, :named, [impostor.text], sams: sams))
    == ["(555) 010-1111 Apr 20 – May 7"]
}

test "a name takes in its partial months and credits, but not a plan that only shares its words" {
  for label in ["iPhone payment plan", "Plan rate adjustment"] {
    for same in [label.upper_ascii(), "{label} (partial month)", "{label} credit"] {
      expect plan_key(danas_number, same) == plan_key(danas_number, label)
    }
  }

  labels = ["Plan", "Plan change charge", "Credit for unused days", "Flex", "Flex adjustment"]
  expect Set.of(labels.map(label => plan_key(danas_number, label))).size == labels.size
}
