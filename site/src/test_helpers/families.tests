// Makes up what happened to each of a family's phones, and prints their two bills. What the page
// should find follows from what happened, and uses none of the page's own code.
import random
import ../changes { Event }
import ../days { Span, day_and_year_text }
import ../money { dollars }
import ./carriers { Carrier, written }
import ./charges { span }

// Something changes this many days after a cycle's first.
pub type Delay = Int where 1 <= it <= 27

pub type Credit = full | missing | half_price | only_the_last_day

pub type PlanStory =
  | same
  | repriced
  | upgraded(Delay, Credit)
  | downgraded(Delay, Credit)
  | phone_added(Delay)

pub type AddOnStory = never_had | same | repriced | dropped | added(Delay) | canceled(Delay)
pub type DeviceStory = never_had | same | bought | caught_up | last_payment | paid_off
pub type DiscountStory = never_had | same | gained | shrank | ending | stopped
pub type FeeStory = never_had | last_month | this_month(Delay) | dated_for_an_old_month

pub data Phone {
  plan: PlanStory,
  add_on: AddOnStory,
  device: DeviceStory,
  discount: DiscountStory,
  fee: FeeStory,
  has_higher_taxes: Bool,
}

pub type Sums = nowhere | in_a_summary | beside_each_name | below_each_phone

pub data Family {
  carrier: Carrier,
  first: Phone,
  others: List<Phone>,
  // From the first phone to the last.
  has_moved_discount: Bool,
  sums: Sums,
  lists_pieces_as_one_time: Bool,
  line_order: u32,
}

data Printed { text: Text, amount: Int, is_listed_as_one_time: Bool = false }

// One thing on one phone: its lines on each bill, and what it should come to on the next.
data Part { before: List<Printed>, after: List<Printed>, next: Int, event: Event? = none }

// What the page should find. A change is its phone, what happened and its amount.
pub data Answers {
  forecast: Int = 0,
  doubled: List<(Text, Span, Int)> = [],
  changes: List<(Text, Text, Int)> = [],
  // What each phone came to last month, and this month.
  shares: List<(Text, Int, Int)> = [],
}

// The number of the cycle that this month's bill pays for.
fn Carrier.now(self) -> Int {
  if @style.is_in_advance { 1 } else { 0 }
}

fn Carrier.month(self, name: Str, amount: Int, number: Int) -> Printed {
  Printed { text: "{name} {if @dates_every_line { written(@cycle(number)) } else { "" }}", amount }
}

fn Carrier.before(self, name: Str, daily: Int) -> Printed {
  @month(name, @price(daily), @now() - 1)
}

fn Carrier.after(self, name: Str, daily: Int) -> Printed { @month(name, @price(daily), @now()) }

fn Carrier.rest(self, delay: Delay) -> Span { span(@cycle(0).first + delay, @cycle(0).last) }

fn piece(name: Str, daily: Int, days: Span) -> Printed {
  Printed { text: "{name} {written(days)}", amount: daily * days.length() }
}

fn Carrier.kept(self, name: Str, was: Int, now: Int) -> Part {
  event: Event? = if was == now { none } else { :repriced }
  Part { before: [@before(name, was)], after: [@after(name, now)], next: @price(now), event }
}

fn Carrier.gone(self, name: Str, daily: Int) -> Part {
  Part { before: [@before(name, daily)], after: [], next: 0, event: :stopped }
}

fn Carrier.begun(self, name: Str, daily: Int, delay: Delay) -> Part {
  var after: List<Printed> = [piece(name, daily, @rest(delay))]
  if @style.is_in_advance { after.push(@after(name, daily)) }
  Part { before: [], after, next: @price(daily), event: :started }
}

fn nothing() -> Part { Part { before: [], after: [], next: 0 } }

table Plan | title: Str        | daily: Int {
  start    | "Unlimited Start" | 150
  plus     | "Unlimited Plus"  | 200
}

fn old_and_new(story: PlanStory) -> (Plan, Plan) {
  if story is :downgraded(_, _) { (:plus, :start) } else { (:start, :plus) }
}

fn Family.plan_part(self, story: PlanStory) -> Part {
  carrier = @carrier
  (was, now) = old_and_new(story)
  (delay, credit) = match story {
    :same => return carrier.kept(was.title, was.daily, was.daily)
    :repriced => return carrier.kept(was.title, was.daily, was.daily + 30)
    :phone_added(days) => return carrier.begun(now.title, now.daily, days)
    :upgraded(days, given) | :downgraded(days, given) => (days, given)
  }

  rest = carrier.rest(delay)
  var after: List<Printed> = [piece(now.title, now.daily, rest)]
  match credit {
    :full => after.push(piece(was.title, -was.daily, rest))
    :half_price => after.push(piece(was.title, -was.daily / 2, rest))
    :only_the_last_day => after.push(piece(was.title, -was.daily, span(rest.last, rest.last)))
    :missing => {}
  }

  if carrier.style.is_in_advance {
    for edit line in after { line.is_listed_as_one_time = @lists_pieces_as_one_time }
    after.push(carrier.after(now.title, now.daily))
  } else if credit == :full and carrier.style is :afterward_split | :split_no_period {
    after[1] = piece(was.title, was.daily, span(carrier.cycle(0).first, rest.first - 1))
  } else {
    after.push(carrier.after(was.title, was.daily))
  }

  before = carrier.before(was.title, was.daily)
  Part { before: [before], after, next: carrier.price(now.daily), event: :plan_changed }
}

// The days that both plans billed, and the old plan's price for them less what was given back.
fn Carrier.doubled(self, story: PlanStory) -> (Span, Int)? {
  (:upgraded(delay, credit) | :downgraded(delay, credit)) = story else return none
  (rest, daily) = (@rest(delay), old_and_new(story).0.daily)
  match credit {
    :full => none
    :missing => (rest, daily * rest.length())
    :half_price => (rest, daily / 2 * rest.length())
    :only_the_last_day if rest.length() == 1 => none
    :only_the_last_day => (span(rest.first, rest.last - 1), daily * (rest.length() - 1))
  }
}

fn Carrier.add_on_part(self, story: AddOnStory) -> Part {
  name = "Mobile Protect"
  match story {
    :never_had => nothing()
    :same => @kept(name, 57, 57)
    :repriced => @kept(name, 57, 63)
    :dropped => @gone(name, 57)
    :added(delay) => @begun(name, 57, delay)
    :canceled(delay) => {
      var part = @gone(name, 57)
      part.after.push(piece(name, -57, @rest(delay)))
      if not @style.is_in_advance { part.after.push(@after(name, 57)) }
      part
    }
  }
}

fn device_part(story: DeviceStory) -> Part {
  match story {
    :never_had => nothing()
    :same => Part { before: payments([13]), after: payments([14]), next: 2778 }
    :bought => Part { before: [], after: payments([1]), next: 2778, event: :started }
    :caught_up => Part {
      before: payments([12]),
      after: payments([13, 14]),
      next: 2778,
      event: :partial_month,
    }
    :last_payment => Part { before: payments([23]), after: payments([24]), next: 0 }
    :paid_off => Part { before: payments([24]), after: [], next: 0, event: :stopped }
  }
}

fn payments(numbers: [Int]) -> List<Printed> {
  numbers.map(number => Printed { text: "Pixel 9 payment, {number} of 24", amount: 2778 })
}

fn Carrier.discount_part(self, story: DiscountStory) -> Part {
  name = "Loyalty discount"
  match story {
    :never_had => nothing()
    :same => @kept(name, -31, -31)
    :gained => Part {
      before: [],
      after: [@after("Welcome promo, 1 of 12", -43)],
      next: @price(-43),
      event: :started,
    }
    :shrank => @kept(name, -31, -17)
    :ending => Part {
      ..@kept("{name}, ends {day_and_year_text(@cycle(@now()).last)},", -31, -31),
      next: 0,
    }
    :stopped => @gone(name, -31)
  }
}

fn Carrier.fee_part(self, story: FeeStory) -> Part {
  fee = Printed { text: "Activation fee", amount: 3500 }
  after = match story {
    :never_had => return nothing()
    :last_month => return Part { before: [fee], after: [], next: 0, event: :one_time_gone }
    :this_month(delay) => Printed { text: "Roaming {written(@rest(delay))}", amount: 1234 }
    :dated_for_an_old_month => Printed {
      text: "Screen swap {written(@cycle(-3))}",
      amount: 9900,
      is_listed_as_one_time: true,
    }
  }

  Part { before: [], after: [after], next: 0, event: :one_time }
}

fn tax_part(phone: Phone) -> Part {
  (tax, next) =
    (Printed { text: "State tax", amount: 412 }, if phone.has_higher_taxes { 531 } else { 412 })
  Part {
    before: if phone.plan is :phone_added(_) { [] } else { [tax] },
    after: [Printed { ..tax, amount: next }],
    next,
  }
}

// A new phone has no past, and the first phone is never new, so that there's a bill for last month.
fn Family.phones(self) -> List<Phone> {
  first = if @first.plan is :phone_added(_) { Phone { ..@first, plan: :same } } else { @first }
  ([first] + @others).map(phone => match phone.plan {
    :phone_added(delay) => Phone {
      ..phone,
      add_on: :added(delay),
      device: :bought,
      discount: :gained,
      fee: :this_month(delay),
    }
    else => phone
  })
}

fn Family.parts(self, at: Int) -> List<Part> {
  (phones, carrier) = (@phones(), @carrier)
  phone = phones[at]
  var parts: List<Part> = [
    @plan_part(phone.plan), carrier.add_on_part(phone.add_on), device_part(phone.device),
    carrier.discount_part(phone.discount), carrier.fee_part(phone.fee), tax_part(phone),
  ]
  if @has_moved_discount and phones.size > 1 {
    moved = carrier.kept("Military discount", -23, -23)
    if at == 0 {
      parts.push(Part { before: moved.before, after: [], next: 0 })
    }

    if at == phones.size - 1 { parts.push(Part { ..moved, before: [] }) }
  }

  parts
}

fn total_of(lines: [Printed]) -> Int { lines.sum(line => line.amount) }

fn number_of(at: Int) -> Text { "(555) 010-{(1000 + at)}" }

const first_names: List<Text> = ["Dana", "Sam", "Zoe", "Theo", "Ana", "Leo"]

fn owner_of(at: Int) -> Text {
  "{first_names[at % 6]} {if at < 6 { "Reyes" } else { "Chen{at / 6}" }}"
}

pub fn Family.answers(self) -> Answers {
  var answers = Answers {}, taxes = 0
  phones = @phones()
  for at, phone in phones {
    parts = @parts(at)
    for part in parts {
      answers.forecast += part.next
      event = part.event else continue
      answers.changes.push(
        (number_of(at), event.name, total_of(part.after) - total_of(part.before))
      )
    }

    answers.shares.push(
      (number_of(at), parts.sum(it => total_of(it.before)), parts.sum(it => total_of(it.after)))
    )
    taxes += total_of(tax_part(phone).after) - total_of(tax_part(phone).before)
    if @carrier.doubled(phone.plan) is some((days, owed)) {
      answers.doubled.push((number_of(at), days, owed))
    }
  }

  if taxes != 0 { answers.changes.push(("", "taxes", taxes)) }
  if @has_moved_discount and phones.size > 1 {
    answers.changes.push((number_of(phones.size - 1), "moved", 0))
  }

  answers
}

pub fn Family.printed(self, is_later: Bool) -> Text {
  var order = random.new(@line_order), summary = List<Text>(), details = List<Text>(), total = 0
  for at in 0..@phones().size {
    var lines = @parts(at).flat_map(part => if is_later { part.after } else { part.before })
    if lines.is_empty() { continue }

    order.shuffle(edit lines)
    lines.sort_by(line => line.is_listed_as_one_time)
    sum_line = "{owner_of(at)} {dollars(total_of(lines))}"
    if @sums == :in_a_summary { summary.push(sum_line) }
    details.push(if @sums == :beside_each_name { "{sum_line}\nPixel 9" } else { owner_of(at) })
    details.push(number_of(at))
    for index, line in lines {
      if lines.find_where(it => it.is_listed_as_one_time) == index {
        details.push("One-time charges")
      }

      details.push("{line.text} {dollars(line.amount)}")
    }

    if @sums == :below_each_phone { details.push(sum_line) }
    total += total_of(lines)
  }

  heading = @carrier.heading(@carrier.now() - if is_later { 0 } else { 1 })
  "{heading}\n{(summary + details).join("\n")}\nTotal due {dollars(total)}"
}
