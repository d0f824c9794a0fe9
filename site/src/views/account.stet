// The figures of a follow-up, and the ways to settle it.
import ../follow_ups { Standing }
import ../money { dollars }
import ../work

pub view Account(standing: Standing, subject: Str) {
  <div class="account">
    <dl>
      <div><dt>"Claimed"</dt><dd>{dollars(standing.follow_up.claimed)}</dd></div>
      <div><dt>"Let go"</dt><dd>{dollars(standing.let_go)}</dd></div>
      <div>
        <dt>"Still owed"</dt><dd class.rise={standing.owed > 0}>{dollars(standing.owed)}</dd>
      </div>
    </dl>
    <LettingGo standing={standing} subject={subject}/>
  </div>
}

view LettingGo(standing: Standing, subject: Str) {
  if standing.let_go > 0 {
    <p class="way">
      <span>"You let {dollars(standing.let_go)} go."</span>
      <button
        class="small"
        aria-label="Take it back: letting go of {subject}"
        on.click={work.ask_again(standing)}
      >
        "Take it back"
      </button>
    </p>
  }
  if standing.owed > 0 {
    <p class="way">
      <span class="muted">"Not worth chasing any more?"</span>
      <button class="small" aria-label="Let it go: {subject}" on.click={work.let_go(standing)}>
        "Let it go"
      </button>
    </p>
  }
}
