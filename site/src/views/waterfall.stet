import ../comparison { Comparison }
import ../money { Cents, signed }
import ../waterfall { Scale, scale_for, steps_of }
import ../work

// The rows are in the order of the cards, and each one leads to its own.
pub view Waterfall(comparison: Comparison) {
  live steps = steps_of(comparison, work.people)
  live scale = scale_for(@steps)

  <figure class="waterfall sheet" aria-label="How the changes add up">
    for index, step in @steps {
      <button class="plain step" on.click={Window.focus_match(".change", index)}>
        <span class="name">
          if not step.owner.is_empty() { <small>"{step.owner} "</small> }
          {step.title}
        </span>
        <span class="track" class.rise={step.amount > 0} class.fall={step.amount < 0}>
          <Bar
            scale={@scale}
            from={step.start}
            to={step.end()}
            is_solid={step.amount == step.lasting}
          />
          if step.lasting != 0 and step.lasting != step.amount {
            <Bar scale={@scale} from={step.start} to={step.start + step.lasting} is_solid={true}/>
          }
        </span>
        <span class="figure">{signed(step.amount)}</span>
      </button>
    }
    <div class="step sum">
      <span class="name">"The difference"</span>
      <span class="track">
        <Bar scale={@scale} from={0} to={comparison.difference()} is_solid={true}/>
      </span>
      <span class="figure">{signed(comparison.difference())}</span>
    </div>
    <figcaption>
      <span><i class="swatch solid"></i>"Every month"</span>
      <span><i class="swatch"></i>"One-time, partial or unclear"</span>
    </figcaption>
  </figure>
}

view Bar(scale: Scale, from: Cents, to: Cents, is_solid: Bool) {
  (left, width) = scale.bar(from, to)

  <span class="bar" class.solid={is_solid} style.left="{left}%" style.width="{width}%"></span>
}
