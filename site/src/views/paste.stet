// The first screen, where the bills are pasted and the family checks how they were read.
import fields
import icons { Icon }
import uploads
import extra/data_table
import widgets/toasts
import ../bill { Kind, sum_of }
import ../examples { examples }
import ../money { dollars, more_or_less }
import ../reading/both { Line, ReadBill }
import ../reading/sides { Side }
import ../work

pub view PasteScreen(on.explain) {
  <div class="intro">
    <hgroup>
      <h1>"Why is this bill " <em>"higher"</em> "?"</h1>
      <p>
        "Paste two phone bills. See each change in plain words, what next month should cost, and "
        "what to ask the carrier. Nothing leaves this browser."
      </p>
    </hgroup>
    <div class="examples" role="group" aria-label="Examples">
      <small>
        if work.has_own_work {
          "To try an example, press Start over first."
        } else {
          "No bill handy? Try an example."
        }
      </small>
      for example in examples {
        <button
          class="plain example"
          aria-label="Example: {example.title}"
          disabled={work.has_own_work}
          on.click={
            work.open_example(example)
            on.explain()
          }
        >
          <span><b>{example.title}</b> <small>{example.summary}</small></span>
          <Icon name={icons.arrow_right}/>
        </button>
      }
    </div>
  </div>
  <div class="bills">
    for side in Side.all { <BillPane side={side}/> }
  </div>
  <div class="onward">
    <button class="primary" disabled={work.comparison is none} on.click={on.explain()}>
      "Explain the difference"<Icon name={icons.arrow_right}/>
    </button>
    if work.is_pasted_twice {
      <p class="warning" role="status">"That's the same bill twice. Paste the other month's."</p>
    }
  </div>
  if work.comparison is not none {
    <div class="move-on sheet">
      <p>
        <b>"Has the next bill come?"</b>
        "This month's becomes last month's, and what's under To raise is followed up until it's paid."
      </p>
      <button on.click={add_next_bill()}><Icon name={icons.file_plus}/>"Add the next bill"</button>
    </div>
  }
}

// The button goes away, so the focus is moved to the empty box.
fn add_next_bill() {
  work.move_on()
  Window.focus("text-{Side.later.name}")
}

const placeholder = """
  Paste the charges from the PDF or
  the carrier's site. For example:

  Billing period Nov 8 - Dec 7
  Dana (555) 010-4417
  Unlimited Start               $45.00
  AutoPay discount              -$5.00
  Total due                     $40.00
  """

action open_file(side: Side, file: File) {
  queue if running

  if await Files.read_text(file) is some(text) and not text.starts_with("%PDF") {
    work.open_file(side, text)
  } else {
    toasts.show("That isn't a text file. Open it, copy its text and paste that here.", kind: :error)
  }
}

view BillPane(side: Side) {
  live read_bill = work.read_bill(side)
  live text = work.text_of(side)

  <section class="pane pane-{side.name}">
    <uploads.DropZone on.files={if value.first() is some(file) { open_file(side, file) }}>
      <div class="paper">
        <header>
          <h2>{side.title}</h2>
          <uploads.FileButton
            class="ghost small"
            aria-label="Open a text file as {side.title.lower_ascii()}"
            accept=".txt,text/plain"
            multiple={false}
            on.files={if value.first() is some(file) { open_file(side, file) }}
          >
            <Icon name={icons.file_text}/>"Open a text file"
          </uploads.FileButton>
        </header>
        <textarea
          id="text-{side.name}"
          aria-label={side.title}
          spellcheck="false"
          placeholder={placeholder}
          value={@text}
          on.input={work.set_text(side, value)}
        ></textarea>
      </div>
    </uploads.DropZone>
    <div role="status">
      if not @text.is_blank() { <Tally read_bill={@read_bill}/> }
    </div>
    if not @read_bill.lines.is_empty() {
      <details class="sheet">
        <summary>"Check how {side.title.lower_ascii()} was read"</summary>
        <LinesTable side={side} lines={@read_bill.lines}/>
      </details>
    }
  </section>
}

view Tally(read_bill: ReadBill) {
  bill = read_bill.bill
  found = "Found {bill.charges.size.with_noun("charge", "charges")}"
  unitemized = bill.unitemized()

  if bill.charges.is_empty() {
    <p class="tally warning">
      "No charges found. Each needs a name and an amount, like “Plan $45.00”."
    </p>
  } else if not read_bill.has_total {
    <p class="tally">"{found} and no total, so their sum of {dollars(bill.total)} is used."</p>
  } else if unitemized == 0 {
    <p class="tally success">
      <Icon name={icons.check}/>"{found}, matching the total of {dollars(bill.total)}."
    </p>
  } else {
    <p class="tally warning">
      "{found} for {dollars(sum_of(bill.charges))}. The total of {dollars(bill.total)} is "
      "{more_or_less(unitemized)}."
    </p>
  }
}

data LineRow { position: Int, label: Text, amount: Int }
LineRow is fields.Fields

view LinesTable(side: Side, lines: [Line]) {
  live rows = List.filled_by(lines.size, position => LineRow {
    position,
    label: lines[position].charge.label,
    amount: lines[position].charge.amount,
  })

  live columns = [
    data_table.column("label", "Line", sortable: false, cell_class: "wrap"),
    data_table.column("amount", "Amount", sortable: false, width: 96),
    data_table.column("kind", "Read as", width: 186, has_data: false),
  ]
  live table = data_table.table(@rows, row => "{row.position}", @columns, is_paged: false)

  <data_table.Table
    table={@table}
    label="Lines of {side.title.lower_ascii()}"
    style.max-height="30rem"
  >
    view cell(row, field) {
      line = lines.get(row.position) else return
      match field {
        "label" => <span class="line">{row.label} <small>{whereabouts(line)}</small></span>
        "amount" => <span class.muted={line.charge.kind == :not_a_charge}>
          {dollars(row.amount)}
        </span>
        else => <KindPicker side={side} line={line}/>
      }
    }
  </data_table.Table>
}

fn whereabouts(line: Line) -> Text {
  owner = work.people.name(line.charge.phone)
  if line.charge.days is some(span) { "{owner} · {span.text()}" } else { owner }
}

view KindPicker(side: Side, line: Line) {
  <select
    aria-label="{side.title}: {line.charge.label}, {whereabouts(line)}"
    class.unsure={line.charge.kind == :unclear}
    value={line.charge.kind}
    on.change={work.correct(side, line, value)}
  >
    for kind in Kind.all { <option value={kind.name}>{kind.title}</option> }
  </select>
  if line.charge.kind.is_monthly and line.charge.is_one_time() {
    <small class="listed">
      "Listed as one-time. "
      <button
        class="link"
        aria-label="Count it as monthly: {line.charge.label}, {whereabouts(line)}, on {side.title.lower_ascii()}"
        on.click={work.confirm_as_monthly(side, line)}
      >
        "Count it as monthly"
      </button>
    </small>
  }
}
