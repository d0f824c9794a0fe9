// The list to have in hand while calling the carrier.
import browser
import icons { Icon }
import widgets/toasts
import ../cautions { doubts_about_days }
import ../comparison { Comparison }
import ../follow_ups { Standing }
import ../marks { marked }
import ../message { as_message }
import ../money { dollars }
import ../questions { Question, about_follow_up }
import ../stakes { stake_text }
import ../work
import ./promised { PromisedField }
import ./standing { FollowUpStanding }

action copy_message(message: Text) {
  skip if running

  if await Clipboard.write(message) {
    toasts.show("Copied. Paste it into the carrier's chat or an email.", kind: :success)
  } else {
    toasts.show("This browser wouldn't copy it. Try Download instead.", kind: :error)
  }
}

pub view QuestionsScreen(comparison: Comparison?, on.review) {
  live all = work.to_raise
  live message = as_message(@all, comparison, work.notes)
  live unmarked = comparison.map(it => marked(it, work.marks, none).size) else 0
  live doubts = comparison.map(it => doubts_about_days(it, work.people, work.reading)) else []

  for index, caution in @doubts key index {
    <p class="caution">{caution}</p>
  }
  <header class="title">
    <hgroup>
      if @all.is_empty() {
        <h1>"Nothing to raise{if @unmarked > 0 { " yet" } else { "" }}."</h1>
        <p>"A change comes here when you mark it as questionable."</p>
      } else {
        <h1>"{@all.size.with_noun("thing", "things")} to raise with the carrier"</h1>
        <p class="at-stake">
          "At stake: {stake_text(@all.sum(it => it.amount), @all.sum(it => it.monthly))}."
        </p>
      }
    </hgroup>
    if not @all.is_empty() {
      <div class="row actions">
        <button class="ghost" on.click={Window.print()}><Icon name={icons.printer}/>"Print"</button>
        <button
          class="ghost"
          on.click={Files.download(File([@message], "questions-for-carrier.txt"))}
        >
          <Icon name={icons.download}/>"Download"
        </button>
        <button class="primary" on.click={copy_message(@message)}>
          <Icon name={icons.clipboard_copy}/>"Copy as a message"
        </button>
      </div>
    }
  </header>
  if @all.any(question => question.is_billed_twice()) {
    <p class="hint">
      "If a line that's listed as billed twice isn't really a plan, press “Not a plan” beside it under "
      <button class="link" aria-label="Go to What changed" on.click={on.review()}>
        "What changed"
      </button>
      "."
    </p>
  }
  if not (work.follow_ups.is_empty() and work.items.is_empty()) {
    <ol class="questions paper" class.all-settled={@all.is_empty()}>
      for standing in work.follow_ups key standing.place { <FollowUpItem standing={standing}/> }
      for question in work.items { <QuestionItem question={question}/> }
    </ol>
  }
  if @unmarked > 0 {
    <p class="unmarked">
      "{@unmarked.with_noun("change is", "changes are")} still unmarked. "
      <button class="link" on.click={on.review()}>"Go through them"</button>
    </p>
  }
}

view QuestionItem(question: Question) {
  <li>
    <div class="heading">
      <h2>{question.title}</h2>
      if question.amount > 0 or question.monthly > 0 {
        <b class="stakes rise">{stake_text(question.amount, question.monthly)}</b>
      }
    </div>
    <p class="muted">
      {question.phone}
      if question.is_billed_twice() { " · Days billed twice are always listed." }
    </p>
    <blockquote>{question.words}</blockquote>
    <Note id={question.id} subject="{question.title}, {question.phone}"/>
    <PromisedField question={question}/>
  </li>
}

view FollowUpItem(standing: Standing) {
  follow_up = standing.follow_up
  subject = "{follow_up.title}, {follow_up.phone}, from the {follow_up.source}"

  <li class="follow-up" class.settled={standing.owed == 0}>
    <div class="heading">
      <h2>{follow_up.title}</h2>
      if standing.owed > 0 {
        <b class="stakes rise">{dollars(standing.owed)}</b>
      } else {
        <span class="badge success">"Settled"</span>
      }
    </div>
    <p class="muted">"{follow_up.phone} · From the {follow_up.source}"</p>
    <blockquote>
      {if standing.owed > 0 { about_follow_up(standing).words } else { follow_up.words }}
    </blockquote>
    <Note id={standing.id()} subject={subject}/>
    <FollowUpStanding standing={standing} subject={subject}/>
  </li>
}

view Note(id: Str, subject: Str) {
  live note = work.notes.get(id) else ""

  <textarea
    rows="1"
    aria-label="Note: {subject}"
    placeholder="Add a note to the message"
    value={@note}
    on.input={work.set_note(id, value)}
  ></textarea>
}
