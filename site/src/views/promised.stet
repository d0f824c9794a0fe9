// The field for what the carrier agreed to refund.
import ../money { dollars }
import ../promises { Promise, read_promise }
import ../questions { Question }
import ../work

pub view PromisedField(question: Question) {
  live promise = work.promises.get(question.id)

  // Each key is saved, so a refused entry puts back the promise from before it was begun.
  var typed: Text? = none
  var before: Promise? = none
  live is_refused = @typed is some(text) and not text.is_blank() and read_promise(text) is none

  fn enter(text: Str) {
    if @typed is none { @before = @promise }
    @typed = Text(text)
    work.set_promise(question.id, if @is_refused { @before } else { read_promise(text) })
  }

  fn finish() {
    if not @is_refused { @typed = none }
  }

  <div class="promised">
    <label>
      <span>"Promised"</span>
      <span class="input">
        <span class="sign">"$"</span>
        <input
          inputmode="decimal"
          autocomplete="off"
          aria-label="Promised: {question.title}, {question.phone}"
          aria-invalid={@is_refused}
          value={@typed else @promise.map(it => Text(dollars(it).trim_prefix("$"))) else ""}
          on.input={enter(value)}
          on.keydown.enter={finish()}
          on.blur={finish()}
        />
      </span>
    </label>
    if @is_refused {
      <small class="danger" role="alert">
        "Enter an amount above $0.00, or leave it empty."
        if @promise is some(kept) { " The promise is still {dollars(kept)}." }
      </small>
    } else {
      <small class="muted">"What the carrier agreed to refund, if anything."</small>
    }
  </div>
}
