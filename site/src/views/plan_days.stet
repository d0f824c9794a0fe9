// Shows which days each of a phone's plans was billed or credited for.
import icons { Icon }
import ../bill { Charge }
import ../cautions { overlap_facts, overlap_title, plans_in }
import ../comparison { Comparison }
import ../days { Span }
import ../double_billing { Overlap, extent }
import ../money { dollars }
import ../story { short_label }
import ../waterfall { Scale }
import ../work

pub view OverlapAlert(overlap: Overlap, comparison: Comparison) {
  live charges = comparison.charges()

  <section class="overlap">
    <header>
      <h2><Icon name={icons.triangle_alert}/>{overlap_title(overlap, work.people)}</h2>
      <b class="owed">"About {dollars(overlap.overcharge(@charges))} too much"</b>
    </header>
    <p class="facts">{overlap_facts(overlap, @charges)}</p>
    <Timeline phone={overlap.phone} comparison={comparison} doubled={overlap.days}/>
    <div class="doubts">
      <p class="muted">
        "A line's words can make it look like a plan. If one of these isn't, say so. To change that "
        "back, set it to Plan under Bills."
      </p>
      for plan in plans_in(overlap, @charges) key plan.label {
        <p class="doubt">
          <span>{plan.label}</span>
          <button
            class="small"
            aria-label="Not a plan: {plan.label}, {work.people.name(plan.phone)}"
            on.click={work.rule_out_as_plan(plan)}
          >
            "Not a plan"
          </button>
        </p>
      }
    </div>
  </section>
}

pub view Timeline(phone: Str, comparison: Comparison, doubled: Span? = none) {
  live earlier = plan_charges(comparison.earlier.charges, phone)
  live later = plan_charges(comparison.later.charges, phone)

  billed = extent(@earlier + @later) else return

  // A plan that began late in the month is shown against all of that month.
  whole = Span { first: min(billed.first, comparison.later.month.first), last: billed.last }
  scale = Scale { low: whole.first, high: whole.last + 1 }

  <ul class="timeline" style.--days={whole.length()}>
    for index, charge in @earlier key index {
      <Lane charge={charge} source="last bill" scale={scale} doubled={doubled}/>
    }
    for index, charge in @later key index {
      <Lane charge={charge} source="this bill" scale={scale} doubled={doubled}/>
    }
  </ul>
}

fn plan_charges(charges: [Charge], phone: Str) -> List<Charge> {
  charges.filter(charge => charge.kind == :plan and charge.phone == phone)
}

view Lane(charge: Charge, source: Str, scale: Scale, doubled: Span?) {
  is_credit = charge.amount < 0
  remark = if is_credit and not charge.label.lower_ascii().contains("credit") {
    ", credited"
  } else {
    ""
  }

  <li>
    <span class="what">
      "{short_label(charge)}{remark} "
      <small>"{charge.days?.text() else "No dates"}, {source}"</small>
    </span>
    <span class="lane">
      if charge.days is some(span) {
        <Stretch span={span} scale={scale} class={if is_credit { "credited" } else { "billed" }}/>
        if not is_credit and doubled is some(twice) and span.shared_with(twice) is some(shared) {
          <Stretch span={shared} scale={scale} class="twice"/>
        }
      }
    </span>
    <span class="cost" class.fall={is_credit}>{dollars(charge.amount)}</span>
  </li>
}

view Stretch(span: Span, scale: Scale, ...span) {
  (left, width) = scale.bar(span.first, span.last + 1)
  <span style.left="{left}%" style.width="{width}%" ...></span>
}
