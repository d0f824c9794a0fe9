// The family's work, which is kept in the browser, and all that follows from it.
import json { Json }
import locale
import storage
import time
import widgets/toasts
import ./bill { Charge, Kind }
import ./comparison { Comparison, compare }
import ./double_billing { overlaps }
import ./examples { Example, examples }
import ./follow_ups { FollowUp, Standing, days_followed, settle }
import ./followed_days { History }
import ./marks { Mark, Marks }
import ./money { Cents }
import ./moving_on { is_new, lines_to_remember, next_follow_ups, next_notes }
import ./people { People }
import ./promises { Promise, Promises }
import ./questions { questions, whole_list }
import ./reading/both { Line, Pasted, ReadBill, read_bills }
import ./reading/items { plan_key }
import ./reading/sides { Side }
import ./refunds { Press, Refund, refunds_on }
import ./shares { has_several_phones }
import ./surprises { Forecast, forecast_from, gap_between }

data Work {
  earlier: Pasted = Pasted {},
  later: Pasted = Pasted {},
  marks: Marks = Map(),
  notes: Map<Text, Text> = Map(),
  // These hold for both bills, and overrule a correction to Plan without erasing it.
  not_plans: Set<Text> = Set(),
  promises: Promises = Map(),
  follow_ups: List<FollowUp> = [],
  presses: List<Press> = [],
  // The credits and plans of the bills that the family has moved on from.
  past_lines: Set<Text> = Set(),
  // What this month's bill was expected to have, as of the last move.
  forecast: Forecast? = none,
}

Work is Json

fn Work.side(self, side: Side) -> edit Pasted {
  if side == :earlier { @earlier } else { @later }
}

live saved = storage.slot("work", Work {})

// This is no part of the work, so it outlasts a move, and doesn't get in the way of an Undo.
live by_person = storage.slot("by_person", false)

var today = (locale.local_date(Clock.now()) else time.date(Clock.now())).day_number()

// These are apart from the rest of the work, so that only a change to a bill has it read again.
live earlier = @saved.value.earlier
live later = @saved.value.later
live not_plans = @saved.value.not_plans
live carried = @saved.value.follow_ups
live presses = @saved.value.presses
live past_lines = @saved.value.past_lines
live forecast = @saved.value.forecast

pub live reading = read_bills(@earlier, @later, @today, not_plans: @not_plans)
pub live people = People { owners: @reading.owners }
pub live is_blank = @earlier.text.is_blank() and @later.text.is_blank() and @carried.is_empty()

// An example may only take the place of nothing, or of another example.
pub live has_own_work = not @carried.is_empty()
  or [@earlier.text, @later.text].any(
    text => not text.is_blank() and not examples.any(it => text == it.earlier or text == it.later)
  )

pub live marks = @saved.value.marks
pub live notes = @saved.value.notes
pub live promises = @saved.value.promises
pub live is_pasted_twice = not @later.text.is_blank() and @earlier.text.trim() == @later.text.trim()

live has_both_bills =
  not (@reading.earlier.bill.charges.is_empty() or @reading.later.bill.charges.is_empty())

pub live comparison: Comparison? = if @has_both_bills and not @is_pasted_twice {
  compare(@reading.earlier.bill, @reading.later.bill)
} else {
  none
}

pub live offers_by_person = has_several_phones(@comparison?.charges() else [])
pub live is_by_person = @offers_by_person and @by_person.value

pub live doubled = overlaps(@comparison?.charges() else [])

live this_month = @reading.later.bill

// Last month's credits have been counted, and mustn't pay again if that bill is pasted once more.
live refunds = if @carried.is_empty() or @is_pasted_twice {
  []
} else {
  refunds_on(@reading.later).filter(it => is_new(it.charge, @this_month, @past_lines))
}

pub live settlement = settle(@carried, @refunds, @presses, @reading.earlier.bill)
pub live offers = @settlement.offers()
pub live follow_ups = @settlement.standings

live history = History {
  followed: days_followed(@follow_ups),
  since: @this_month.charges.filter(it => is_new(it, @this_month, @past_lines)),
}

pub live items = @comparison.map(it => questions(it, @marks, @people, history: @history)) else []
pub live to_raise = whole_list(@follow_ups, @items)

pub live gap = if @forecast is some(shown) and shown.source == @earlier.text {
  some(gap_between(shown, @this_month))
} else {
  none
}

pub fn text_of(side: Side) -> Text {
  if side == :earlier { @earlier.text } else { @later.text }
}

pub fn read_bill(side: Side) -> ReadBill {
  if side == :earlier { @reading.earlier } else { @reading.later }
}

pub fn set_text(side: Side, text: Str) { @saved.change(work => work.side(side).text = text) }

pub fn open_file(side: Side, text: Str) {
  if text_of(side).is_blank() { return set_text(side, text) }

  var work = copy @saved.value
  work.side(side).text = text
  replace_work(work, "The file has replaced {side.title.lower_ascii()}.")
}

pub fn correct(side: Side, line: Line, kind: Kind) {
  @saved.change(work => {
    edit corrections = work.side(side).corrections
    if kind == :plan and line.charge.is_never_a_plan {
      _ = work.not_plans.swap_remove(plan_key(line.charge.phone, line.charge.label))
    } else if kind == line.guess {
      _ = corrections.swap_remove(line.key)
    } else {
      corrections[line.key] = kind
    }
  })

  // Taking a choice back may leave the line as something else, such as a sum.
  if read_bill(side).lines.any(it => it.key == line.key and it.charge.kind != kind) {
    @saved.change(work => work.side(side).corrections[line.key] = kind)
  }
}

pub fn rule_out_as_plan(charge: Charge) {
  @saved.change(work => { _ = work.not_plans.add(plan_key(charge.phone, charge.label)) })
}

// Takes one of this month's unclear charges to come every month.
pub fn count_as_monthly(charge: Charge) {
  line = @reading.later.lines.first_where(it => it.is_for(charge)) else return
  correct(:later, line, if charge.amount < 0 { :discount } else { :add_on })
}

// A line that's listed as one-time may already have the right kind, which `correct` would leave be.
pub fn confirm_as_monthly(side: Side, line: Line) {
  @saved.change(work => work.side(side).corrections[line.key] = line.charge.kind)
}

// Choosing the mark that a change already has takes it off.
pub fn toggle_mark(id: Str, mark: Mark) {
  @saved.change(work => {
    if work.marks.get(id) == mark { _ = work.marks.swap_remove(id) } else { work.marks[id] = mark }
  })
}

pub fn set_by_person(is_on: Bool) { @by_person.set(is_on) }

pub fn set_note(id: Str, note: Str) { @saved.change(work => work.notes[id] = note) }

pub fn set_promise(id: Str, promise: Promise?) {
  @saved.change(work => {
    if promise is some(amount) {
      work.promises[id] = amount
    } else {
      _ = work.promises.swap_remove(id)
    }
  })
}

pub fn pay_with(refund: Refund, standing: Standing) {
  set_presses(@settlement.with_press(standing.place, refund.key))
}

pub fn stop_paying_with(refund: Refund, standing: Standing) {
  set_presses(@settlement.without_press(standing.place, refund.key))
}

fn set_presses(chosen: [Press]) { @saved.change(work => work.presses = chosen) }

pub fn let_go(standing: Standing) { give_up(standing, standing.let_go + standing.owed) }

pub fn ask_again(standing: Standing) { give_up(standing, 0) }

fn give_up(standing: Standing, amount: Cents) {
  @saved.change(work => {
    // Another tab may have moved on.
    if edit work.follow_ups.get(standing.place) is some(it) and it == standing.follow_up {
      it.given_up = amount
    }
  })
}

pub fn swap() {
  @saved.change(work => (work.earlier, work.later) = (work.later, work.earlier))
}

pub fn move_on() {
  bills = @comparison else return
  seen = lines_to_remember(bills.earlier) + lines_to_remember(bills.later)
  work = Work {
    earlier: @later,
    not_plans: @not_plans,
    follow_ups: next_follow_ups(@follow_ups, @items, @promises, bills.later),
    notes: next_notes(@follow_ups, @items, @promises, @notes),
    past_lines: Set.of(@past_lines.keys() + seen),
    forecast: forecast_from(bills.later, @later.text),
  }

  replace_work(work, "This month's bill is now last month's. Paste the next one beside it.")
}

pub fn open_example(example: Example) {
  work = Work { earlier: Pasted { text: example.earlier }, later: Pasted { text: example.later } }
  replace_work(work, "This example has replaced the other one.")
}

pub fn start_over() {
  replace_work(Work {}, "Your bills have been cleared from this browser.")
}

// Undo is only honored until something else changes, so that it can't erase newer work.
action replace_work(work: Work, notice: Text) {
  restart if running

  previous = copy @saved.value
  had_bills = not @is_blank
  @saved.set(work)
  if not had_bills or previous == work { return }
  if not await toasts.show_with_button(notice, "Undo") { return }

  if @saved.value == work {
    @saved.set(previous)
  } else {
    toasts.show("That can't be undone, since you've made changes after it.")
  }
}
