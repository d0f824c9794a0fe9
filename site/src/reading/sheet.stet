// Reads one bill. Apart from how its dates are meant, what takes both bills is left to ./both.
import ../bill { Charge, Kind }
import ../days { Day, Span }
import ../money { Cents }
import ./calendar { Calendar }
import ./outline { Outline, Placed }
import ./rows { Row }
import ./wording { Section, Total }

// A row that has an amount, whether or not it turned out to be a charge.
pub data Item {
  key: Text,
  // What the family says that it is. That's applied once the guesses have been made.
  correction: Kind?,
  charge: Charge,
  // What it would be if it weren't listed as one-time.
  kind_by_words: Kind,
  says_monthly: Bool,
  is_under_monthly_heading: Bool,
  // The one date on a row that gives no span, such as the day that a partial month began.
  date: Day?,
  // The bill calls its days the last bill's or the next one's, so they don't date this one.
  is_for_another_bill: Bool,
  // What a heading is if the lines below it only happen to add up to it.
  kind_if_no_heading: Kind? = none,
  // It only repeats what a phone's charges come to, or what the bill's do.
  is_sum: Bool = false,
}

pub fn Item.corrected(self) -> Charge {
  kind = @correction else return @charge
  Charge { ..@charge, kind, is_listed_as_one_time: false }
}

pub fn Item.as_a_sum(self) -> Item {
  Item { ..self, charge: Charge { ..@charge, kind: :not_a_charge }, is_sum: true }
}

pub fn Item.as_no_heading(self) -> Item {
  Item { ..self, charge: Charge { ..@charge, kind: @kind_if_no_heading else @charge.kind } }
}

// A line that's listed as one-time dates its bill only if it's a piece of a plan change.
pub fn Item.could_date_its_bill(self) -> Bool {
  if @is_for_another_bill or (@correction is some(kind) and not kind.is_monthly) { return false }
  if @charge.kind == :unclear { return not @charge.is_listed_as_one_time }
  @charge.kind == :plan or not @charge.is_one_time()
}

// An unfamiliar line is read as a tax if it comes after a heading for taxes.
pub fn Item.is_unfamiliar(self) -> Bool {
  if @kind_by_words != :tax { return @kind_by_words == :unclear }
  wording.kind_of_charge(@charge) == :unclear
}

pub data Sheet {
  items: List<Item>,
  stated_total: Cents?,
  // The stated total, or else one that was taken for the last phone's though no other phone has
  // one.
  possible_total: Cents?,
  period: Span?,
  // Whose each phone is, where the bill says.
  owners: Map<Text, Text>,
}

// When the family says that a line isn't a plan, that goes for all the lines with its key.
pub fn plan_key(phone: Str, label: Str) -> Text { "{phone}|{wording.full_name_of(label)}" }

pub fn read_sheet(outline: Outline, calendar: Calendar, not_plans: Set<Text> = Set()) -> Sheet {
  claim every item in result.items { not item.is_sum }

  placed = outline.rows
  var items = placed.filter_map(it => item_of(it, calendar, not_plans))
  total = find_total(placed, items)
  settle_balances(edit items, is_in_total: total?.1 != Total.this_month)
  if total is some((amount, _)) and counted(items) != amount {
    unfolded = items.map(item => item.as_no_heading())
    if counted(unfolded) == amount { items = unfolded } else { drop_summary(edit items, amount) }
  }

  dated = placed.filter(it => is_about_the_month(it) and not it.is_dated_by_its_heading)
  period = calendar.period_in(dated.map(it => it.row))
  possible_total = total?.0 else lone_bare_total(placed.map(it => it.row))
  Sheet { items, stated_total: total?.0, possible_total, period, owners: outline.owners }
}

// The rows that show how a bill's dates are meant. A plan's count wherever they're listed.
pub fn dating_rows(outline: Outline) -> List<Row> {
  outline.rows.filter(it => is_about_the_month(it) or is_dated_plan(it)).map(it => it.row)
}

// A fee, an old balance or a line about another bill may have any dates, which say nothing about
// this one's.
fn is_about_the_month(placed: Placed) -> Bool {
  row = placed.row
  if (row.span is none and row.date is none) or row.has_another_bills_span() { return false }
  if placed.correction is some(kind) { return kind.is_monthly or kind == :not_a_charge }

  kind = kind_by_words(placed)
  if not placed.is_listed_as_one_time() { return kind is not :one_time | :balance }

  // The foot of a bill may come under the last heading.
  is_footer = wording.mentions_period(row.label) or wording.total_of(row.label) == Total.due
  kind == :not_a_charge and is_footer and not wording.says_one_time(row.label)
}

fn is_dated_plan(placed: Placed) -> Bool {
  placed.row.span is not none and (placed.correction else kind_by_words(placed)) == :plan
}

fn kind_by_words(placed: Placed) -> Kind {
  if placed.row.amount is none {
    :not_a_charge
  } else {
    kind_in_place(placed, is_never_a_plan: false)
  }
}

fn item_of(placed: Placed, calendar: Calendar, not_plans: Set<Text>) -> Item? {
  row = placed.row
  amount = try row.amount
  span = calendar.days_of(row)
  (label, is_listed_as_one_time) = (placed.label(), placed.is_listed_as_one_time())
  is_never_a_plan = not not_plans.is_empty() and not_plans.has(plan_key(placed.phone, label))
  kind = kind_in_place(placed, is_never_a_plan)

  // The pieces of a plan change keep their kind wherever they're listed, so that they're gathered.
  is_piece = kind == :plan and (span is not none or amount < 0)
  keeps_its_kind = is_piece or kind is :balance | :not_a_charge
  charge = Charge {
    phone: placed.phone,
    paid_by: placed.paid_by,
    label,
    name: wording.name_of(row.label),
    kind: if is_listed_as_one_time and not keeps_its_kind { :one_time } else { kind },
    amount,
    days: span,
    is_listed_as_one_time,
    is_never_a_plan,
    installment: row.installment,
    ends_on: calendar.ending_of(row),
  }

  is_under_monthly_heading = placed.section == :monthly or placed.section == :plans
  var item = Item {
    key: placed.key,
    correction: if is_never_a_plan and placed.correction == Kind.plan {
      none
    } else {
      placed.correction
    },
    charge,
    kind_by_words: kind,
    says_monthly: row.says_monthly,
    is_under_monthly_heading,
    date: calendar.date_of(row),
    is_for_another_bill: row.has_another_bills_span(),
  }

  if wording.says_partial(row.label) or (span is some(it) and it.length() < 28) {
    item.mark_as_partial()
  }

  if placed.is_heading {
    item.kind_if_no_heading = replace(edit item.charge.kind, :not_a_charge)
  }

  item
}

// A partial month keeps its kind among the one-time charges too, so that it joins its whole month.
pub fn Item.mark_as_partial(edit self) {
  @charge.is_partial = true
  if @charge.kind == :one_time and @kind_by_words is not :tax | :not_a_charge {
    @charge.kind = @kind_by_words
  }
}

fn kind_in_place(placed: Placed, is_never_a_plan: Bool) -> Kind {
  row = placed.row
  if placed.is_balance_or_payment { return :balance }
  if row.is_prose or row.label.is_empty() { return :not_a_charge }
  if wording.is_remark(row.label) or wording.total_of(row.label) is not none {
    return :not_a_charge
  }

  if not is_never_a_plan and wording.section_of(row.label) is some(section) {
    return kind_of_lump_sum(section, row.is_credit())
  }

  // A count of payments still says what a line is, once its words have been overruled.
  kind: Kind = if is_never_a_plan and row.installment is none {
    :unclear
  } else {
    row.apparent_kind()
  }

  if kind == :unclear and placed.section == :taxes { :tax } else { kind }
}

// A heading with an amount and no details below it stands for its whole section.
table kind_of_lump_sum(section: Section, is_credit: Bool) -> Kind {
  :taxes     | _     => :tax
  :one_time  | _     => :one_time
  :monthly   | true  => :discount
  :monthly   | false => :add_on
  :plans     | _     => :plan
  :equipment | false => :device
  _          | _     => :unclear
}

fn find_total(placed: [Placed], items: [Item]) -> (Cents, Total)? {
  for sort in [Total.due, Total.this_month] {
    found =
      placed.first_where(it => it.row.amount is not none and wording.total_of(it.row.label) == sort)
    if found?.row.amount is some(amount) { return (amount, sort) }
  }

  last = try placed.last_where(
    it => it.row.amount is not none and wording.total_of(it.row.label) == Total.bare
  )
  amount = try last.row.amount

  // A bare "Total" at the foot of the last phone may be only that phone's.
  own = counted(items.filter(item => item.charge.phone == last.phone))
  if amount == own and own != counted(items) { none } else { (amount, :bare) }
}

fn lone_bare_total(rows: [Row]) -> Cents? {
  [row] = rows.filter(it => it.amount is not none and wording.total_of(it.label) == Total.bare)
    else return none
  row.amount
}

fn counted(items: [Item]) -> Cents {
  items.filter(item => item.charge.kind != :not_a_charge).sum(item => item.charge.amount)
}

// Only what's still owed from earlier bills counts, and it counts once.
fn settle_balances(edit items: List<Item>, is_in_total: Bool) {
  drop_restated_totals(edit items)
  net = net_balance(items)
  owed = if net is some(at) {
    items[at].charge.amount
  } else {
    counted(items.filter(item => item.charge.kind == :balance))
  }

  // If the family has made a payment count as a charge, what it paid has to count too.
  is_counted = owed != 0
    or items.any(
      it => it.charge.kind == :balance
        and it.charge.amount < 0
        and it.correction is some(kind)
        and kind != :not_a_charge
    )
  for index in 0..items.size {
    is_owed = is_in_total and is_counted and (net is none or net == index)
    if items[index].charge.kind == :balance and not is_owed {
      items[index].charge.kind = :not_a_charge
    }
  }
}

// "Balance forward" is what's left after the payments, unless it comes first and one follows it.
fn net_balance(items: [Item]) -> Int? {
  at = try items.find_where(
    item => item.charge.kind == :balance and wording.says_net_balance(item.charge.label)
  )
  is_paid =
    items.get(at + 1) is some(next) and next.charge.kind == :balance and next.charge.amount < 0
  is_first = items[..at].all(item => item.charge.kind != :balance)
  if is_first and is_paid and items[at].charge.amount > 0 { none } else { at }
}

// "Previous total" may only say again what "Previous balance" or another such total does, and
// "Total payments" or "You paid" what another payment does.
fn drop_restated_totals(edit items: List<Item>) {
  balances = items.map(item => item.charge).filter(it => it.kind == :balance)
  var signs = Set.of(balances.filter(it => not may_restate(it.label)).map(it => it.amount < 0))
  for edit item in items {
    if item.charge.kind != :balance or not may_restate(item.charge.label) { continue }

    if signs.has(item.charge.amount < 0) { item.charge.kind = :not_a_charge }
    signs.add(item.charge.amount < 0)
  }
}

fn may_restate(label: Str) -> Bool {
  wording.says_earlier_total(label)
    or wording.total_of(label) is not none
    or wording.is_remark(label)
}

// A first page may repeat each section's sum far from its details. The total shows when it has.
fn drop_summary(edit items: List<Item>, total: Cents) {
  if counted(items) - counted(items.filter(is_summary)) != total { return }
  for edit item in items {
    if is_summary(item) { item.charge.kind = :not_a_charge }
  }
}

fn is_summary(item: Item) -> Bool {
  item.charge.phone.is_empty() and wording.section_of(item.charge.label) is not none
}
