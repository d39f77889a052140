// The fields of a stepped percentage.
import ../rules/money { Pounds, max_amount }
import ../rules/scale { Scale, Step, Steps, max_steps }
import ./inputs { AddButton, MoneyField, RateField, RemoveButton, refuse }

const usual_band: Pounds = 5000

pub view ScaleFields(scale: Scale, on.set: Scale) {
  live top = scale.steps.last() else Step { above: 0, rate: scale.rate }
  live is_full = scale.steps.size == max_steps or @top.above + usual_band > max_amount

  fn change_steps(make_change: fn(edit List<Step>)) {
    var steps: List<Step> = scale.steps
    make_change(edit steps)
    rising = Steps.of(steps) else return refuse("Each step has to start above the one before it.")
    on.set(Scale { ..scale, steps: rising })
  }

  fn add_step() {
    step = Step { ..@top, above: @top.above + usual_band }
    change_steps(steps => steps.push(step))
  }

  <div class="sentence">
    <RateField
      label="First percentage"
      rate={scale.rate}
      on.set={on.set(Scale { ..scale, rate: value })}
    />
    "of what there is to share"
  </div>

  // With the size in its key, a row never takes over a removed row's button or half-typed field.
  for at, step in scale.steps key (at, scale.steps.size) {
    <div class="sentence">
      <RateField
        label="Step {at + 1} percentage"
        rate={step.rate}
        on.set={change_steps(steps => steps[at].rate = value)}
      />
      "above"
      <MoneyField
        label="Step {at + 1} threshold"
        amount={step.above}
        on.set={change_steps(steps => steps[at].above = value)}
      />
      <RemoveButton what="step {at + 1}" on.click={change_steps(steps => _ = steps.remove(at))}/>
    </div>
  }
  <AddButton label="Add a step" disabled={@is_full} on.click={add_step()}/>
}
