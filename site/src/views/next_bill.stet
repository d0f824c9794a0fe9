// What the next bill should look like, and how it gets there from this one.
import ../bill { Bill }
import ../cautions { unmatched_total }
import ../comparison { Comparison }
import ../days { month_starting }
import ../follow_ups { still_owed, total_owed }
import ../forecast { Outlook, likely_total }
import ../money { dollars, signed, unsigned }
import ../next_bill {
  Adjustment, Reason, adjustments, expected_charges, milestones, total_if_put_back,
}
import ../story { short_label }
import ../work

pub view NextBillScreen(comparison: Comparison) {
  live likely = likely_total(comparison.later)
  live put_back = total_if_put_back(comparison, work.marks)

  if unmatched_total(comparison) is some(caution) { <p class="caution">{caution}</p> }
  <header class="title">
    <hgroup>
      <h1>"The next bill should be about {dollars(@likely)}."</h1>
      <p>
        "That's if nothing else changes, and taxes stay as they are. "
        if @put_back != @likely {
          <b class="put-back">
            "If the carrier puts back what you've questioned, expect about {dollars(@put_back)}."
          </b>
        }
      </p>
    </hgroup>
  </header>
  <div class="halves">
    <div class="reasons">
      <Bridge bill={comparison.later}/>
      <StillOwed/>
      <FurtherAhead bill={comparison.later}/>
    </div>
    <Receipt bill={comparison.later}/>
  </div>
}

view Bridge(bill: Bill) {
  live all = adjustments(bill)

  <section class="bridge sheet">
    <h2>"From this bill to the next"</h2>
    <p class="entry strong"><span>"This bill"</span> <span>{dollars(bill.total)}</span></p>
    for reason in Reason.all {
      group = @all.filter(adjustment => adjustment.reason == reason)
      if group.is_empty() { continue }
      <h3>{reason.title}</h3>
      for index, adjustment in group key index { <AdjustmentEntry adjustment={adjustment}/> }
    }
    if bill.unitemized() != 0 {
      <h3>"Left out, since no line explains it"</h3>
      <p class="entry">
        <span>"The rest of the total"</span> <span>{signed(-bill.unitemized())}</span>
      </p>
    }
    <p class="entry strong last">
      <span>"Next bill"</span> <span>{dollars(likely_total(bill))}</span>
    </p>
  </section>
}

view AdjustmentEntry(adjustment: Adjustment) {
  charge = adjustment.charge
  owner = work.people.name(charge.phone)
  when = if charge.is_partial and charge.days is some(span) { ", {span.text()}" } else { "" }

  <p class="entry">
    <span>"{charge.label} " <small>"{owner}{when}"</small></span>
    if adjustment.reason == :unclear {
      <button
        class="link"
        aria-label="Count it as monthly: {charge.label}, {owner}"
        on.click={work.count_as_monthly(charge)}
      >
        "Count it as monthly"
      </button>
    }
    <span>{signed(adjustment.amount)}</span>
  </p>
}

view StillOwed() {
  live owed = still_owed(work.follow_ups)

  if @owed.is_empty() { return }
  <section class="still-owed sheet">
    <h2>"Owed to you from earlier bills"</h2>
    <p class="muted">
      "This isn't in the forecast, since the carrier may not credit it next month."
    </p>
    for standing in @owed key standing.place {
      <p class="entry">
        <span>"{standing.follow_up.title} " <small>{standing.follow_up.phone}</small></span>
        <span>{dollars(standing.owed)}</span>
      </p>
    }
    <p class="entry strong last">
      <span>"Still owed"</span> <span>{dollars(total_owed(@owed))}</span>
    </p>
  </section>
}

view FurtherAhead(bill: Bill) {
  live coming = milestones(bill)

  if @coming.is_empty() { return }
  <section class="ahead sheet">
    <h2>"Further ahead"</h2>
    for index, milestone in @coming key index {
      <p>
        <b>"{milestone.month()}: "</b>
        "{short_label(milestone.charge)} ends on {work.people.phone_of(milestone.charge.phone)}, "
        "and the bill then {if milestone.rate > 0 { "drops" } else { "rises" }} "
        "by {unsigned(milestone.rate)}."
      </p>
    }
  </section>
}

view Receipt(bill: Bill) {
  live expected = expected_charges(bill)

  <section class="receipt paper">
    <h2>"What to expect"</h2>
    if not bill.is_month_assumed {
      <p class="period">{month_starting(bill.month.last + 1).text()}</p>
    }
    for phone in Set.of(@expected.map(outlook => outlook.charge.phone)) {
      <h3>{work.people.name_and_number(phone)}</h3>
      for index, outlook in @expected.filter(it => it.charge.phone == phone) key index {
        <p class="entry">
          <span>{description(outlook)}</span> <span>{dollars(outlook.next())}</span>
        </p>
      }
    }
    <p class="entry strong last">
      <span>"Likely total"</span> <span>{dollars(likely_total(bill))}</span>
    </p>
  </section>
}

fn description(outlook: Outlook) -> Text {
  name = short_label(outlook.charge)
  if outlook.fate == :becomes_full_month { return "{name} (estimated)" }
  if outlook.charge.installment is some(count) {
    "{name}, {count.number + 1} of {count.out_of}"
  } else {
    name
  }
}
