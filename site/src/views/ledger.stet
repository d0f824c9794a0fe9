import extra/data_table
import ../comparison { Comparison }
import ../ledger { Entry, entries_of }
import ../money { Cents, dollars, signed }
import ../work

pub view LedgerScreen(comparison: Comparison) {
  var shows_only_changes = false

  live entries = entries_of(comparison, work.people)
  live shown = @entries.filter(entry => not @shows_only_changes or entry.has_changed)
  live columns = [
    data_table.column("label", "Charge", cell_class: "wrap"),
    data_table.column("phone", "Phone", hidden: true),
    data_table.column("before", "Last month", width: 140),
    data_table.column("after", "This month", width: 140),
    data_table.column("difference", "Change", width: 130),
  ]
  live table = data_table.table(@shown, entry => entry.id, @columns, is_paged: false)

  <header class="title">
    <hgroup>
      <h1>"Side by side"</h1><p>"Each charge faces its partner on the other bill."</p>
    </hgroup>
    <label>
      <input type="checkbox" role="switch" checked={edit @shows_only_changes}/>"Only what changed"
    </label>
  </header>
  <div class="ledger sheet">
    <data_table.GroupedTable
      table={@table}
      label="Charges"
      group_by="phone"
      empty="Nothing has changed."
    >
      view cell(entry, field) {
        match field {
          "label" => <span class="charge">"{entry.label} " <small>{entry.note}</small></span>
          "before" => <span class="figure"><Figure amount={entry.before}/></span>
          "after" => <span class="figure"><Figure amount={entry.after}/></span>
          else => <span class="figure"><Difference amount={entry.difference}/></span>
        }
      }
      view subtotal(group, field) {
        // A phone's totals include any of its charges that the switch has hidden.
        phone = @table.rows_at(group.positions).first()?.phone
        rows = @entries.filter(entry => entry.phone == phone)
        match field {
          "before" => <b class="subtotal">{dollars(rows.sum(entry => entry.before else 0))}</b>
          "after" => <b class="subtotal">{dollars(rows.sum(entry => entry.after else 0))}</b>
          else => <b class="subtotal"><Difference amount={rows.sum(entry => entry.difference)}/></b>
        }
      }
    </data_table.GroupedTable>
    <p class="foot">
      <span>"Whole bill"</span>
      <span>{dollars(comparison.earlier.total)}</span>
      <span>{dollars(comparison.later.total)}</span>
      <Difference amount={comparison.difference()}/>
    </p>
  </div>
}

view Figure(amount: Cents?) {
  if amount is some(cents) { {dollars(cents)} } else { <span class="muted">"—"</span> }
}

view Difference(amount: Cents) {
  <span class.rise={amount > 0} class.fall={amount < 0} class.muted={amount == 0}>
    if amount == 0 { "same" } else { {signed(amount)} }
  </span>
}
