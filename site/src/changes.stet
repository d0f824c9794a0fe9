// A change is one thing that happened between the bills, with all the charges that it caused.
import ./bill { Charge }
import ./forecast { Outlook }
import ./money { Cents }
import ./pairing { Pair, billed, net }
import ./repeated_fees { is_repeated_fee }

pub type Event =
  | unchanged
  | plan_changed
  | started
  | stopped
  | moved
  | renamed
  | repriced
  // The monthly price is what it was, and the difference is in partial or missed months.
  | partial_month
  | one_time
  | one_time_gone
  | repeated_fee
  | unclear
  | taxes
  | balance

pub type Change { pub readonly pair: Pair, pub readonly event: Event }
  // An unchanged pair is left out of the explanation, so it mustn't be hiding any money.
  claim if @event == :unchanged { net(@pair) == 0 }
  claim if @event == :repeated_fee { net(@pair) == 0 }

pub fn Change.of(pair: Pair) -> Change {
  claim result.pair == pair

  Change { pair, event: event_of(pair) }
}

// What it adds to the difference, which is its card's figure. What's at stake is in ./stakes.
pub fn Change.amount(self) -> Cents {
  claim result == net(@pair)

  @pair.difference()
}

// The part of the amount that comes from a new monthly price, and so goes on after this bill.
pub fn Change.lasting(self) -> Cents {
  if @event == :partial_month { 0 } else { rate(@pair.after) - rate(@pair.before) }
}

pub fn Change.passing(self) -> Cents { @amount() - @lasting() }

pub fn Change.has_caught_up(self) -> Bool {
  @pair.both_sides().any(outlook => outlook.fate == :caught_up)
}

// The monthly charges that were still running at the end of each bill.
pub fn Change.was(self) -> List<Outlook> { running(@pair.before) }

pub fn Change.now(self) -> List<Outlook> { running(@pair.after) }

// The charge that the change is named for.
pub fn Change.subject(self) -> Charge {
  outlooks = @now() + @was() + @pair.after + @pair.before
  (outlooks.first() else panic("a pair has at least one charge")).charge
}

// A mark is kept under this, so it's dropped if an edit to the bills changes the amount. A fee
// that's on both bills adds nothing to the difference, so it goes by its own.
pub fn Change.id(self) -> Text {
  "{@pair.key}|{if @event == :repeated_fee { billed(@pair.after) } else { @amount() }}"
}

pub fn rate(outlooks: [Outlook]) -> Cents { outlooks.sum(outlook => outlook.rate) }

fn running(outlooks: [Outlook]) -> List<Outlook> {
  outlooks.filter(outlook => outlook.is_running())
}

fn event_of(pair: Pair) -> Event {
  claim if result is :unchanged | :repeated_fee { net(pair) == 0 }

  outlooks = pair.both_sides()
  is_tax = outlooks.any(outlook => outlook.charge.kind == :tax)
  if not is_tax and monthly_event(running(pair.before), running(pair.after)) is some(event) {
    return event
  }

  if pair.difference() == 0 {
    return if is_repeated_fee(pair) { :repeated_fee } else { :unchanged }
  }

  if is_tax { return :taxes }
  if outlooks.any(outlook => outlook.charge.kind == :balance) { return :balance }
  if outlooks.any(outlook => outlook.charge.kind.is_monthly and outlook.fate != :prepaid) {
    return :partial_month
  }

  if pair.after.is_empty() { return :one_time_gone }
  if pair.after.any(outlook => outlook.charge.kind == :unclear) { :unclear } else { :one_time }
}

// What happened to the monthly charges, if anything did.
fn monthly_event(was: [Outlook], now: [Outlook]) -> Event? {
  claim result != some(Event.unchanged) and result != some(Event.repeated_fee)

  if was.is_empty() {
    return if now.is_empty() { none } else { :started }
  }

  if now.is_empty() { return :stopped }
  if was[0].charge.phone != now[0].charge.phone { return :moved }
  if names(was) != names(now) and now[0].charge.kind == :plan { return :plan_changed }
  if has_new_price(was, now) { return :repriced }
  if names(was) != names(now) { :renamed } else { none }
}

fn names(outlooks: [Outlook]) -> Set<Text> { Set.of(outlooks.map(outlook => outlook.charge.name)) }

// A price that was scaled up from a few days is only good to within a tenth or so.
fn has_new_price(was: [Outlook], now: [Outlook]) -> Bool {
  is_estimate = (was + now).any(outlook => outlook.fate == :becomes_full_month)
  leeway = if is_estimate { rate(was).abs() / 9 } else { 0 }
  (rate(now) - rate(was)).abs() > leeway
}
