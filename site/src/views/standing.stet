// The figures of a follow-up, and the ways to settle it.
import ../follow_ups { Offer, Standing, is_close_enough }
import ../money { dollars }
import ../refunds { Payment, Refund }
import ../work

pub view FollowUpStanding(standing: Standing, subject: Str) {
  <div id="standing-{standing.place}" class="standing" tabindex="-1">
    <dl>
      <div><dt>"Claimed"</dt><dd>{dollars(standing.follow_up.claimed)}</dd></div>
      <div><dt>"Paid"</dt><dd class.fall={standing.paid > 0}>{dollars(standing.paid)}</dd></div>
      <div><dt>"Let go"</dt><dd>{dollars(standing.let_go)}</dd></div>
      <div>
        <dt>"Still owed"</dt><dd class.rise={standing.owed > 0}>{dollars(standing.owed)}</dd>
      </div>
    </dl>
    if standing.follow_up.paid > 0 {
      <p class="way">"Earlier bills paid {dollars(standing.follow_up.paid)}."</p>
    }
    for payment in work.settlement.payments.filter(it => it.debt == standing.place)
        key payment.refund {
      <Paid payment={payment} standing={standing} subject={subject}/>
    }
    if standing.owed > 0 { <Offers standing={standing} subject={subject}/> }
    <LettingGo standing={standing} subject={subject}/>
  </div>
}

// The button that was pressed goes away, so the focus stays with its follow-up.
fn keep_focus(standing: Standing) { Window.focus("standing-{standing.place}") }

fn describe(refund: Refund) -> Text {
  charge = refund.charge
  when = charge.days.map(span => ", {span.text()}") else ""
  "{work.people.name(charge.phone)}{when}, {dollars(charge.amount)}"
}

view Paid(payment: Payment, standing: Standing, subject: Str) {
  refund = work.settlement.refunds.get(payment.refund) else return
  label = refund.charge.label
  name = if refund.is_for_a_plans_days() { "A credit for {label}" } else { label }

  <p class="way paid">
    <span>
      "{name} paid {dollars(payment.amount)}. " <small>{describe(refund)}</small>
    </span>
    if not refund.is_for_a_plans_days() {
      <button
        class="small"
        aria-label="Take it back: {refund.charge.label}, {describe(refund)}, for {subject}"
        on.click={
          work.stop_paying_with(refund, standing)
          keep_focus(standing)
        }
      >
        "Take it back"
      </button>
    }
  </p>
}

// Every follow-up has every credit beside it, which on a huge bill would be thousands of rows.
const offers_at_first = 10

view Offers(standing: Standing, subject: Str) {
  var shows_all = false
  live shown = if @shows_all { work.offers.size } else { min(work.offers.size, offers_at_first) }

  for offer in work.offers[..@shown] key offer.refund.key {
    <Offered offer={offer} standing={standing} subject={subject}/>
  }
  if @shown < work.offers.size {
    <p class="way">
      <button
        class="link"
        on.click={
          @shows_all = true
          keep_focus(standing)
        }
      >
        "Show all {work.offers.size} credits"
      </button>
    </p>
  }
}

view Offered(offer: Offer, standing: Standing, subject: Str) {
  refund = offer.refund

  <p class="way offer">
    <span>
      "{refund.charge.label} has {dollars(offer.left)} to use. " <small>{describe(refund)}</small>
    </span>
    <button
      class="small"
      aria-label="This pays it: {refund.charge.label}, {describe(refund)}, for {subject}"
      on.click={
        work.pay_with(refund, standing)
        keep_focus(standing)
      }
    >
      "This pays it"
    </button>
  </p>
}

view LettingGo(standing: Standing, subject: Str) {
  if standing.let_go > 0 and is_close_enough(standing.paid_for_days, standing.follow_up.claimed) {
    <p class="way muted">"That's nine tenths of the claim or more, so the rest is let go."</p>
  } else if standing.let_go > 0 {
    <p class="way">
      <span>"You let {dollars(standing.let_go)} go."</span>
      <button
        class="small"
        aria-label="Take it back: letting go of {subject}"
        on.click={
          work.ask_again(standing)
          keep_focus(standing)
        }
      >
        "Take it back"
      </button>
    </p>
  }
  if standing.owed > 0 {
    <p class="way">
      <span class="muted">"Not worth chasing any more?"</span>
      <button
        class="small"
        aria-label="Let it go: {subject}"
        on.click={
          work.let_go(standing)
          keep_focus(standing)
        }
      >
        "Let it go"
      </button>
    </p>
  }
}
