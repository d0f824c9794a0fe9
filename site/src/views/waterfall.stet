import ../comparison { Comparison }
import ../money { Cents, signed }
import ../waterfall { Scale, Step, scale_for, steps_by_person, steps_of }
import ../work

pub view Waterfall(comparison: Comparison) {
  live steps = if work.is_by_person {
    steps_by_person(comparison, work.people)
  } else {
    steps_of(comparison, work.people)
  }

  live scale = scale_for(@steps)

  <figure class="waterfall sheet" aria-label="How the changes add up">
    if work.offers_by_person {
      <label class="by-person">
        <input
          type="checkbox"
          role="switch"
          checked={work.is_by_person}
          on.change={work.set_by_person(checked)}
        />
        "By person"
      </label>
    }
    if work.is_by_person {
      for step in @steps { <PersonRow step={step} scale={@scale}/> }
    } else {
      // The rows are in the order of the cards, and each one leads to its own.
      for index, step in @steps {
        <ChangeRow step={step} scale={@scale} on.choose={Window.focus_match(".change", index)}/>
      }
    }
    <div class="step sum">
      <span class="name">"The difference"</span>
      <span class="track">
        <Bar scale={@scale} from={0} to={comparison.difference()} is_solid={true}/>
      </span>
      <span class="figure">{signed(comparison.difference())}</span>
    </div>
    if work.is_by_person {
      <figcaption>
        "Each pays their own phone's charges, and an even share of the account's."
      </figcaption>
    } else if not @steps.is_empty() {
      <figcaption>
        <span><i class="swatch solid"></i>"Every month"</span>
        <span><i class="swatch"></i>"One-time, partial or unclear"</span>
      </figcaption>
    }
  </figure>
}

view ChangeRow(step: Step, scale: Scale, on.choose) {
  <button class="plain step" on.click={on.choose()}>
    <span class="name">
      if not step.owner.is_empty() { <small>"{step.owner} "</small> }
      {step.title}
    </span>
    <span class="track" class.rise={step.amount > 0} class.fall={step.amount < 0}>
      <Bar scale={scale} from={step.start} to={step.end()} is_solid={step.amount == step.lasting}/>
      if step.lasting != 0 and step.lasting != step.amount {
        <Bar scale={scale} from={step.start} to={step.start + step.lasting} is_solid={true}/>
      }
    </span>
    <span class="figure">{signed(step.amount)}</span>
  </button>
}

view PersonRow(step: Step, scale: Scale) {
  <div class="step person">
    <span class="name"><b>{step.title}</b> " " <small>{step.note}</small></span>
    <span class="track" class.rise={step.amount > 0} class.fall={step.amount < 0}>
      <Bar scale={scale} from={step.start} to={step.end()} is_solid={true}/>
    </span>
    <span class="figure">{signed(step.amount)}</span>
  </div>
}

view Bar(scale: Scale, from: Cents, to: Cents, is_solid: Bool) {
  (left, width) = scale.bar(from, to)

  <span class="bar" class.solid={is_solid} style.left="{left}%" style.width="{width}%"></span>
}
