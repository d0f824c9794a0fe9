// Works out what earlier bills left owing. A payment is first known by its place below a balance.
// Once the bill's total is known too, whatever isn't still owed is left out of its charges.
import ../bill { Kind }
import ./items { Item, counted }
import ./outline { Placed }
import ./wording

// Marks each earlier balance that has its payment just below it, and that payment.
pub fn mark_payments(edit rows: List<Placed>) {
  for at in 1..rows.size {
    (above, row) = (rows[at - 1], rows[at].row)
    (some(owed), some(amount)) = (above.row.amount, row.amount) else continue
    if owed <= 0 or amount >= 0 { continue }

    is_named = wording.names_a_balance(above.row.label)
    if not is_named and above.correction != Kind.balance { continue }
    if not wording.pays_a_balance(row.label, amount == -owed) { continue }

    rows[at - 1].is_balance_or_payment = is_named
    rows[at].is_balance_or_payment = true
  }
}

// Only what's still owed from earlier bills counts, and it counts once.
pub fn settle_balances(edit items: List<Item>, is_in_total: Bool) {
  drop_restated_totals(edit items)
  net = net_balance(items)
  owed = if net is some(at) {
    items[at].charge.amount
  } else {
    counted(items.filter(item => item.charge.kind == :balance))
  }

  // If the family has made a payment count as a charge, what it paid has to count too.
  is_counted = owed != 0
    or items.any(
      it => it.charge.kind == :balance
        and it.charge.amount < 0
        and it.correction is some(kind)
        and kind != :not_a_charge
    )
  for index in 0..items.size {
    is_owed = is_in_total and is_counted and (net is none or net == index)
    if items[index].charge.kind == :balance and not is_owed {
      items[index].charge.kind = :not_a_charge
    }
  }
}

// "Balance forward" is what's left after the payments, unless it comes first and one follows it.
fn net_balance(items: [Item]) -> Int? {
  at = try items.find_where(
    item => item.charge.kind == :balance and wording.says_net_balance(item.charge.label)
  )
  is_paid =
    items.get(at + 1) is some(next) and next.charge.kind == :balance and next.charge.amount < 0
  is_first = items[..at].all(item => item.charge.kind != :balance)
  if is_first and is_paid and items[at].charge.amount > 0 { none } else { at }
}

// "Previous total" may only say again what "Previous balance" or another such total does, and
// "Total payments" or "You paid" what another payment does.
fn drop_restated_totals(edit items: List<Item>) {
  balances = items.map(item => item.charge).filter(it => it.kind == :balance)
  var signs = Set.of(balances.filter(it => not may_restate(it.label)).map(it => it.amount < 0))
  for edit item in items {
    if item.charge.kind != :balance or not may_restate(item.charge.label) { continue }

    if signs.has(item.charge.amount < 0) { item.charge.kind = :not_a_charge }
    signs.add(item.charge.amount < 0)
  }
}

fn may_restate(label: Str) -> Bool {
  wording.says_earlier_total(label)
    or wording.total_of(label) is not none
    or wording.is_remark(label)
}
