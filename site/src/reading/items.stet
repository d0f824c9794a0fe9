// Makes an item of each row that has an amount, with a first guess at what it is.
import ../bill { Charge, Kind }
import ../days { Day }
import ../money { Cents }
import ./calendar { Calendar }
import ./outline { Placed }
import ./wording { Section }

// A row that has an amount, whether or not it turned out to be a charge.
pub data Item {
  key: Text,
  // What the family says that it is. `charge` keeps the guess, and `corrected` gives the two
  // together. Some steps look at it before the guesses are over, since it bears on a dash's sign or
  // on other lines: a count, a balance and its payment, the bill's dates, a sum, a misfiled line or
  // a plan's partial months.
  correction: Kind?,
  charge: Charge,
  // What it would be if it weren't listed as one-time.
  kind_by_words: Kind,
  says_monthly: Bool,
  is_under_monthly_heading: Bool,
  // The one date on a row that gives no span, such as the day that a partial month began.
  date: Day?,
  // The bill calls its days the last bill's or the next one's, so they don't date this one.
  is_for_another_bill: Bool,
  // What a heading is if the lines below it only happen to add up to it.
  kind_if_no_heading: Kind? = none,
  // It only repeats what a phone's charges come to, or what the bill's do.
  is_sum: Bool = false,
}

pub fn Item.corrected(self) -> Charge {
  kind = @correction else return @charge
  Charge { ..@charge, kind, is_listed_as_one_time: false }
}

pub fn Item.as_a_sum(self) -> Item {
  Item { ..self, charge: Charge { ..@charge, kind: :not_a_charge }, is_sum: true }
}

pub fn Item.as_no_heading(self) -> Item {
  Item { ..self, charge: Charge { ..@charge, kind: @kind_if_no_heading else @charge.kind } }
}

// An unfamiliar line is read as a tax if it comes after a heading for taxes.
pub fn Item.is_unfamiliar(self) -> Bool {
  if @kind_by_words != :tax { return @kind_by_words == :unclear }
  wording.kind_of_charge(@charge) == :unclear
}

// A partial month keeps its kind among the one-time charges too, so that it joins its whole month.
pub fn Item.mark_as_partial(edit self) {
  @charge.is_partial = true
  if @charge.kind == :one_time and @kind_by_words is not :tax | :not_a_charge {
    @charge.kind = @kind_by_words
  }
}

// What the items that are read as charges come to.
pub fn counted(items: [Item]) -> Cents {
  items.filter(item => item.charge.kind != :not_a_charge).sum(item => item.charge.amount)
}

// When the family says that a line isn't a plan, that goes for all the lines with its key.
pub fn plan_key(phone: Str, label: Str) -> Text { "{phone}|{wording.full_name_of(label)}" }

pub fn item_of(placed: Placed, calendar: Calendar, not_plans: Set<Text>) -> Item? {
  row = placed.row
  amount = try row.amount
  span = calendar.days_of(row)
  (label, is_listed_as_one_time) = (placed.label(), placed.is_listed_as_one_time())
  is_never_a_plan = not not_plans.is_empty() and not_plans.has(plan_key(placed.phone, label))
  kind = kind_in_place(placed, is_never_a_plan)

  // The pieces of a plan change keep their kind wherever they're listed, so that they're gathered.
  is_piece = kind == :plan and (span is not none or amount < 0)
  keeps_its_kind = is_piece or kind is :balance | :not_a_charge
  charge = Charge {
    phone: placed.phone,
    paid_by: placed.paid_by,
    label,
    name: wording.name_of(row.label),
    kind: if is_listed_as_one_time and not keeps_its_kind { :one_time } else { kind },
    amount,
    days: span,
    is_listed_as_one_time,
    is_never_a_plan,
    installment: row.count?.installment,
    ends_on: calendar.ending_of(row),
  }

  is_under_monthly_heading = placed.section == :monthly or placed.section == :plans
  var item = Item {
    key: placed.key,
    correction: if is_never_a_plan and placed.correction == Kind.plan {
      none
    } else {
      placed.correction
    },
    charge,
    kind_by_words: kind,
    says_monthly: row.says_monthly,
    is_under_monthly_heading,
    date: calendar.date_of(row),
    is_for_another_bill: row.has_another_bills_span(),
  }

  if wording.says_partial(row.label) or (span is some(it) and it.length() < 28) {
    item.mark_as_partial()
  }

  if placed.is_heading {
    item.kind_if_no_heading = replace(edit item.charge.kind, :not_a_charge)
  }

  item
}

pub fn kind_by_words(placed: Placed) -> Kind {
  if placed.row.amount is none {
    :not_a_charge
  } else {
    kind_in_place(placed, is_never_a_plan: false)
  }
}

fn kind_in_place(placed: Placed, is_never_a_plan: Bool) -> Kind {
  row = placed.row
  if placed.is_balance_or_payment { return :balance }
  if row.is_prose or row.label.is_empty() { return :not_a_charge }
  if wording.is_remark(row.label) or wording.total_of(row.label) is not none {
    return :not_a_charge
  }

  if not is_never_a_plan and wording.section_of(row.label) is some(section) {
    return kind_of_lump_sum(section, row.is_credit())
  }

  // A count of payments still says what a line is, once its words have been overruled.
  kind: Kind = if is_never_a_plan and row.count is none { :unclear } else { row.apparent_kind() }

  if kind == :unclear and placed.section == :taxes { :tax } else { kind }
}

// A heading with an amount and no details below it stands for its whole section.
table kind_of_lump_sum(section: Section, is_credit: Bool) -> Kind {
  :taxes     | _     => :tax
  :one_time  | _     => :one_time
  :monthly   | true  => :discount
  :monthly   | false => :add_on
  :plans     | _     => :plan
  :equipment | false => :device
  _          | _     => :unclear
}
