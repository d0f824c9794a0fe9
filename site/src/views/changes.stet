// The explanation, and a card for each change on which the family marks it.
import icons { Icon }
import ../bill { whole_account }
import ../cautions { are_swapped, cautions }
import ../changes { Change }
import ../comparison { Comparison }
import ../forecast { Outlook, likely_total }
import ../marks { Mark, marked, parts_of, remainder_id, remainder_title }
import ../money { Cents, dollars, signed }
import ../story { phone_of, tell }
import ../summary { explain_remainder, explanation, headline }
import ../work
import ./plan_days { OverlapAlert, Timeline }
import ./surprises { AgainstForecast }
import ./waterfall { Waterfall }

pub view ChangesScreen(comparison: Comparison, on.finish) {
  live has_changes = not parts_of(comparison).is_empty()

  <Cautions comparison={comparison}/>
  <div class="overview">
    <div class="verdict">
      <h1>{headline(comparison.difference())}</h1>
      <p class="explanation">{explanation(comparison)}</p>
      <dl class="totals">
        <div class="paper"><dt>"Last month"</dt><dd>{dollars(comparison.earlier.total)}</dd></div>
        <div class="paper"><dt>"This month"</dt><dd>{dollars(comparison.later.total)}</dd></div>
        <div class="paper likely">
          <dt>"Next, likely"</dt><dd>{dollars(likely_total(comparison.later))}</dd>
        </div>
      </dl>
    </div>
    if @has_changes or work.offers_by_person { <Waterfall comparison={comparison}/> }
  </div>
  if work.gap is some(gap) { <AgainstForecast gap={gap}/> }
  for overlap in work.doubled key "{overlap.phone}|{overlap.days.first}" {
    <OverlapAlert overlap={overlap} comparison={comparison}/>
  }
  if @has_changes {
    <section class="changes">
      <header><h2>"Did you expect each of these?"</h2><Progress comparison={comparison}/></header>
      for change in comparison.changes key change.pair.key {
        <ChangeCard change={change} comparison={comparison}/>
      }
      if comparison.remainder != 0 { <RemainderCard comparison={comparison}/> }
    </section>
  }
  <div class="onward">
    <button class="primary" on.click={on.finish()}>
      "See what to raise"<Icon name={icons.arrow_right}/>
    </button>
  </div>
}

view Cautions(comparison: Comparison) {
  if are_swapped(comparison) {
    <p class="caution">
      "These look the wrong way round, since “this month's” bill is the older one."
      <button class="small" on.click={work.swap()}>"Swap them"</button>
    </p>
  }
  for index, caution in cautions(comparison, work.people, work.reading) key index {
    <p class="caution">{caution}</p>
  }
}

view Progress(comparison: Comparison) {
  left = marked(comparison, work.marks, none).size

  <p class="progress" role="status">
    for mark in Mark.all {
      amount = marked(comparison, work.marks, mark).sum(part => part.amount)
      <span class={mark.name}>"{mark.title} " <b>{signed(amount)}</b></span>
    }
    <span>
      if left == 0 { "All marked" } else { "{left} to mark" }
    </span>
  </p>
}

view ChangeCard(change: Change, comparison: Comparison) {
  live phone = change.subject().phone
  live is_plan = change.subject().kind == :plan
  live is_doubled = @is_plan and work.doubled.any(overlap => overlap.phone == @phone)
  live story = tell(change, work.people)

  <Card
    id={change.id()}
    owner={work.people.name(phone_of(change))}
    title={@story.title}
    amount={change.amount()}
    is_worth_asking={@story.is_worth_asking or @is_doubled}
  >
    <p>{@story.explanation}</p>
    if @is_doubled {
      <p class="rise">"Some of this phone's days were billed twice, as shown above."</p>
    } else if @is_plan and change.passing() != 0 {
      <Timeline phone={@phone} comparison={comparison}/>
    } else if change.pair.before.size > 1 or change.pair.after.size > 1 {
      <details>
        <summary>"See the {change.pair.both_sides().size} lines behind this"</summary>
        <div class="pieces">
          <Pieces title="Last month" outlooks={change.pair.before}/>
          <Pieces title="This month" outlooks={change.pair.after}/>
        </div>
      </details>
    }
  </Card>
}

view Pieces(title: Str, outlooks: [Outlook]) {
  <div>
    <h4>{title}</h4>
    if outlooks.is_empty() { <p class="muted">"Nothing"</p> }
    <ul>
      for index, outlook in outlooks key index {
        charge = outlook.charge
        detail = if charge.kind != :tax and charge.days is some(span) {
          span.text()
        } else {
          work.people.name(charge.phone)
        }
        <li>
          <span>"{charge.label} " <small>{detail}</small></span> <span>
            {dollars(charge.amount)}
          </span>
        </li>
      }
    </ul>
  </div>
}

view RemainderCard(comparison: Comparison) {
  <Card
    id={remainder_id(comparison)}
    owner={work.people.name(whole_account)}
    title={remainder_title}
    amount={comparison.remainder}
    is_worth_asking={comparison.remainder > 0}
  >
    <p>
      "{explain_remainder(comparison)} A line may be missing from what you pasted, or may have been "
      "misread. You can check that under Bills."
    </p>
  </Card>
}

view Card(id: Str, owner: Str, title: Str, amount: Cents, is_worth_asking: Bool, children: view()) {
  live mark = work.marks.get(id)

  <article
    class="change sheet"
    tabindex="-1"
    class.expected={@mark == Mark.expected}
    class.questionable={@mark == Mark.questionable}
  >
    <div class="words">
      <div class="heading">
        <h3>{title}</h3>
        <span class="owner">{owner}</span>
        if is_worth_asking { <span class="badge warning">"Worth asking about"</span> }
      </div>
      children()
    </div>
    <b class="amount" class.rise={amount > 0} class.fall={amount < 0}>{signed(amount)}</b>
    <div class="marks">
      for choice in Mark.all {
        <button
          class="small mark-{choice.name}"
          aria-label="{choice.title}: {title}, {owner}"
          aria-pressed={@mark == choice}
          on.click={work.toggle_mark(id, choice)}
        >
          <Icon name={if choice == :expected { icons.check } else { icons.flag }}/>{choice.title}
        </button>
      }
    </div>
  </article>
}
