// Takes a whole family, with different changes on each phone, from its bills' text to the answers.
import ./cautions { cautions }
import ./double_billing { overlaps }
import ./forecast { likely_total }
import ./message { as_message }
import ./money { dollars }
import ./people { People }
import ./questions { questions }
import ./shares { shares_of }
import ./story { phone_of }
import ./test_helpers/carriers { Carrier }
import ./test_helpers/families {
  AddOnStory, DeviceStory, DiscountStory, Family, FeeStory, Phone, PlanStory, Sums,
}
import ./test_helpers/readings { compared, read_texts }

fn check_against_its_answers(family: Family) {
  (earlier, later) = (family.printed(is_later: false), family.printed(is_later: true))
  reading = read_texts(earlier, later)
  (found, answers) = (compared(reading), family.answers())
  (charges, people) = (found.charges(), People { owners: reading.owners })

  expect found.earlier.unitemized() == 0 and found.later.unitemized() == 0
  expect likely_total(found.later) == answers.forecast
  expect overlaps(charges).map(it => (it.phone, it.days, it.overcharge(charges))) == answers.doubled
  expect found.changes.map(it => (phone_of(it), Text(it.event.name), it.amount())).sorted()
    == answers.changes.sorted()
  shares = shares_of(found.earlier.charges, found.later.charges)
  expect shares.map(it => (it.phone, it.before, it.after)).sorted() == answers.shares
  expect cautions(found, people, reading) == []

  // With nothing marked, the carrier is asked about the doubled days alone.
  paragraphs = as_message(questions(found, Map(), people), found, Map()).split_text("\n\n").list()
  expect paragraphs.size == answers.doubled.size + 1
  for at, (phone, days, owed) in answers.doubled {
    expect [phone, "for {days.text()},", "about {dollars(owed)}."].all(
      it => paragraphs[at + 1].contains(it)
    )
  }
}

test "a family's forecast, doubled days and changes are what happened to its phones" (
  drawn: Family,
) {
  set_time_limit(120s)
  var family = drawn
  family.others.truncate(5)

  // Only its own period or a plan's dates say which month a bill is for.
  if not family.carrier.style.has_period or family.carrier.style == :advance_month_gone {
    family.carrier.dates_every_line = true
  }

  check_against_its_answers(family)
}

test "so are those of 40 phones, wherever their sums are" {
  set_time_limit(120s)
  plans: List<PlanStory> = [
    :same, :repriced, :phone_added(9), :upgraded(12, :full), :upgraded(1, :missing),
    :downgraded(20, :half_price), :downgraded(5, :only_the_last_day),
  ]
  add_ons: List<AddOnStory> = [:same, :repriced, :dropped, :added(3), :canceled(17)]
  fees: List<FeeStory> = [:never_had, :last_month, :this_month(25), :dated_for_an_old_month]
  phones = List.filled_by(40, at => Phone {
    plan: plans[at % plans.size],
    add_on: add_ons[at % add_ons.size],
    device: DeviceStory.all[at % DeviceStory.all.size],
    discount: DiscountStory.all[at / 7],
    fee: fees[at % fees.size],
    has_higher_taxes: at % 3 == 0,
  })

  for sums in Sums.all {
    check_against_its_answers(Family {
      carrier: Carrier { start: 7, style: :advance, dates_every_line: false },
      first: phones[0],
      others: phones[1..],
      has_moved_discount: true,
      sums,
      lists_pieces_as_one_time: false,
      line_order: 1,
    })
  }
}
