// Puts a change into plain words, for the family and for the carrier.
import ./bill { Charge, whole_account }
import ./changes { Change, rate }
import ./days { day_and_year_text, day_text }
import ./forecast { Outlook }
import ./money { dollars, more_or_less, unsigned }
import ./pairing { billed }
import ./people { People }

pub data Story {
  title: Text,
  explanation: Text,
  // What to say to the carrier, if the family questions it.
  question: Text,
  // The page's own opinion. Only the family can mark a change.
  is_worth_asking: Bool,
}

pub fn tell(change: Change, people: People) -> Story {
  place = people.phone_of(change.subject().phone)
  match change.event {
    :plan_changed => plan_change(change, place)
    :started => start(change, place)
    :stopped if change.subject().kind == :discount => end_of_discount(change, place)
    :stopped => end_of_charge(change, place)
    :moved => move(change, people)
    :renamed | :repriced | :unchanged => new_terms(change, place)
    :partial_month => partial_month(change, place)
    :one_time | :unclear => one_time(change, place)
    :one_time_gone => one_time_gone(change, place)
    :repeated_fee => repeated_fee(change, place)
    :taxes => taxes(change)
    :balance => balance(change)
  }
}

// Whose change it is. The taxes of every phone make one change.
pub fn phone_of(change: Change) -> Text {
  if change.event is :taxes | :balance { whole_account } else { change.subject().phone }
}

// A label without the note that may follow it, as in "Unlimited Plus (partial month)".
pub fn short_label(charge: Charge) -> Text {
  short = charge.label.cut_text(" (").0
  if short.is_empty() { charge.label } else { short }
}

fn labels(outlooks: [Outlook]) -> Text { outlooks.map(it => short_label(it.charge)).join(" and ") }

// A price that was scaled up from a partial month is only an estimate.
fn price(outlooks: [Outlook]) -> Text {
  is_estimate = outlooks.any(outlook => outlook.fate == :becomes_full_month)
  "{if is_estimate { "about " } else { "" }}{unsigned(rate(outlooks))} a month"
}

// Accounts for the part of a change that isn't its new monthly price.
fn partial_note(change: Change) -> Text {
  passing = change.passing()
  if passing == 0 { return "" }
  effect = if passing > 0 { "add {unsigned(passing)} to" } else { "take {unsigned(passing)} off" }
  cause = if change.has_caught_up() { "months that were caught up" } else { "partial months" }
  " Just this once, {cause} {effect} the difference."
}

fn plan_change(change: Change, place: Str) -> Story {
  (was, now) = (change.was(), change.now())
  is_added = was.all(before => now.any(after => after.charge.name == before.charge.name))
  partials = change.pair.after.map(it => it.charge).filter(it => it.is_partial)
  began =
    partials.filter(it => it.name == now[0].charge.name).filter_map(it => it.days?.first).min()
  when = if began is some(day) { " on {day_text(day)}" } else { "" }
  Story {
    title: if is_added { "A second plan was added" } else { "Plan changed to {labels(now)}" },
    explanation: "It went from {labels(was)} at {price(was)} to {labels(now)} at "
      + "{price(now)}{when}, "
      + "which is {more_or_less(change.lasting())} each month.{partial_note(change)}",
    question: "The plan on {place} changed from {labels(was)} to {labels(now)}{when}. "
      + "Who asked for "
      + "that, and can it be put back?",
    is_worth_asking: is_added,
  }
}

fn start(change: Change, place: Str) -> Story {
  (charge, now) = (change.subject(), change.now())
  name = short_label(charge)
  if charge.kind == :discount {
    return Story {
      title: "New discount: {name}",
      explanation: "It takes off {price(now)}.{partial_note(change)}",
      question: "{name} is new on {place}, at {price(now)}. Is that the full amount, "
        + "and how long will it last?",
      is_worth_asking: false,
    }
  }

  term = if charge.installment is some(count) { ", for {count.out_of} months in all" } else { "" }
  Story {
    title: "New {if charge.kind == :plan { "plan" } else { "monthly charge" }}: {name}",
    explanation: "It costs {price(now)}{term}.{partial_note(change)}",
    question: "{name} is new on {place}, at {price(now)}. Who added it, "
      + "and can it be removed and refunded?",
    is_worth_asking: charge.kind == :add_on,
  }
}

fn end_of_discount(change: Change, place: Str) -> Story {
  was = change.was()
  name = short_label(was[0].charge)
  is_on_schedule = was.all(outlook => outlook.fate == :last_time)
  early_note = if is_on_schedule { none } else { what_was_left(was[0].charge) }
  reason = if is_on_schedule {
    "Last month's bill showed that it was the final one."
  } else {
    early_note else "Last month's bill gave no sign that it would end."
  }

  Story {
    title: "{name} {if early_note is none { "ended" } else { "stopped early" }}",
    explanation: "It took off {price(was)}. {reason}{partial_note(change)}",
    question: "{name} of {price(was)} is gone from {place}. "
      + if is_on_schedule {
        "Is there an offer to replace it?"
      } else {
        "{reason} Please restore it, and credit this month."
      },
    is_worth_asking: not is_on_schedule,
  }
}

fn what_was_left(discount: Charge) -> Text? {
  if discount.installment is some(count) {
    left = count.out_of - count.number
    return "It had {left.with_noun("credit", "credits")} still to come, "
      + "worth {unsigned(discount.amount * left)}."
  }

  "It was meant to run until {day_and_year_text(try discount.ends_on)}."
}

fn end_of_charge(change: Change, place: Str) -> Story {
  was = change.was()
  name = short_label(was[0].charge)
  is_paid_off = was[0].charge.installment is not none and was[0].fate == :last_time
  Story {
    title: if is_paid_off { "{name} is finished" } else { "{name} is no longer billed" },
    explanation: "That saves {price(was)}.{partial_note(change)}",
    question: "{name} is no longer billed on {place}. Was it canceled, or will it be billed later?",
    is_worth_asking: was[0].charge.kind == :device and not is_paid_off,
  }
}

fn move(change: Change, people: People) -> Story {
  (was, now) = (change.was(), change.now())
  name = short_label(now[0].charge)
  route = "from {people.phone_of(was[0].charge.phone)} to {people.phone_of(now[0].charge.phone)}"
  worth = if change.lasting() == 0 {
    "still takes off {price(now)}"
  } else {
    "takes off {price(now)} instead of {price(was)}"
  }

  Story {
    title: "{name} moved",
    explanation: "It went {route}, and {worth}.{partial_note(change)}",
    question: "{name} moved {route}, and {worth}. Why did it move, and will it last as long?",
    is_worth_asking: change.lasting() > 0,
  }
}

fn new_terms(change: Change, place: Str) -> Story {
  (was, now) = (change.was(), change.now())
  name = short_label(change.subject())
  old_name = if change.event == :renamed or was.first()?.charge.name != change.subject().name {
    " Last month it was called {labels(was)}."
  } else {
    ""
  }

  copies = if now.size > was.size { " It's now on the bill {now.size} times." } else { "" }
  movement = if change.event == :renamed {
    "is still {price(now)}"
  } else {
    "went from {unsigned(rate(was))} to {price(now)}"
  }

  Story {
    title: "{name} {new_terms_verb(change)}",
    explanation: "It {movement}.{old_name}{copies}{partial_note(change)}",
    question: "{name} on {place} {movement}.{old_name}{copies} Why, and were we told?",
    is_worth_asking: change.lasting() > 0,
  }
}

fn new_terms_verb(change: Change) -> Str {
  if change.event == :renamed { return "has a new name" }
  if change.subject().kind == :discount {
    return if change.lasting() > 0 { "shrank" } else { "grew" }
  }

  if change.lasting() > 0 { "costs more" } else { "costs less" }
}

fn partial_month(change: Change, place: Str) -> Story {
  name = short_label(change.subject())
  amounts = "{dollars(billed(change.pair.after))} on this bill, "
    + "and {dollars(billed(change.pair.before))} on the last"
  if change.has_caught_up() {
    return Story {
      title: "{name} caught up on missed months",
      explanation: "It came to {amounts}. That's from several months on one bill, "
        + "and not from a new monthly price.",
      question: "{name} on {place} came to {amounts}. Is it now up to date?",
      is_worth_asking: false,
    }
  }

  Story {
    title: "{name} was billed for different days",
    explanation: "It came to {amounts}. That's from partial months or credits, "
      + "and not from a new monthly price.",
    question: "{name} on {place} came to {amounts}. Which days does each amount cover?",
    is_worth_asking: false,
  }
}

fn one_time(change: Change, place: Str) -> Story {
  name = short_label(change.subject())
  amount = billed(change.pair.after)
  what = "{if amount < 0 { "credit" } else { "charge" }} of {unsigned(amount)}"
  last_month = if change.pair.before.is_empty() {
    ""
  } else {
    " Last month it was {dollars(billed(change.pair.before))}."
  }

  if change.event == :unclear {
    return Story {
      title: "Unfamiliar line: {name}",
      explanation: "Nothing says what this {what} is for, or whether it repeats. "
        + "It's left out of the forecast for now.{last_month}",
      question: "What is {name}, the {what} on {place}? Will it be on the next bill?",
      is_worth_asking: amount > 0,
    }
  }

  Story {
    title: name,
    explanation: "This is a one-time {what}, so it's left out of the forecast.{last_month}",
    question: "There's a one-time {what} on {place} for {name}. "
      + if amount < 0 {
        "Is that all that we're owed?"
      } else {
        "What is it for, and can it be waived?"
      },
    is_worth_asking: false,
  }
}

fn one_time_gone(change: Change, place: Str) -> Story {
  name = short_label(change.subject())
  what = "{if change.amount() > 0 { "credit" } else { "charge" }} of {unsigned(change.amount())}"
  could_be_a_discount = change.subject().kind == :unclear and change.amount() > 0
  doubt = if could_be_a_discount {
    " It may have been a monthly discount that has ended."
  } else {
    ""
  }

  Story {
    title: "{name} didn't repeat",
    explanation: "Last month's bill had this {what}, and this one doesn't.{doubt}",
    question: "Last month {place} had a {what} for {name}. Was it meant to be only once?",
    is_worth_asking: could_be_a_discount,
  }
}

fn repeated_fee(change: Change, place: Str) -> Story {
  name = short_label(change.subject())
  what = "one-time charge of {unsigned(billed(change.pair.after))}"
  Story {
    title: "{name} is on both bills",
    explanation: "This {what} was on last month's bill too, so it adds nothing to the difference. "
      + "It's left out of the forecast.",
    question: "{name}, a {what} on {place}, was on both bills. Why was it charged again, "
      + "and can this month's be refunded?",
    is_worth_asking: true,
  }
}

fn taxes(change: Change) -> Story {
  movement = "from {dollars(billed(change.pair.before))} to {dollars(billed(change.pair.after))}"
  Story {
    title: "Taxes and surcharges {if change.amount() > 0 { "rose" } else { "fell" }}",
    explanation: "Together they went {movement}. They tend to follow the rest of the bill.",
    question: "Taxes and surcharges went {movement}. Which of them changed, and why?",
    is_worth_asking: false,
  }
}

fn balance(change: Change) -> Story {
  amounts = "{dollars(billed(change.pair.after))} from earlier bills, "
    + "and the last one carried {dollars(billed(change.pair.before))}"
  Story {
    title: "Balance carried over",
    explanation: "This bill carries {amounts}. It isn't a new cost.",
    question: "This bill carries {amounts}. Have all our payments been applied?",
    is_worth_asking: billed(change.pair.after) > 0,
  }
}
