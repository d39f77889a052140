// Where each side says what it can live with.
import ../desk
import ../rules/red_lines { Limits }
import ../rules/run { Side }
import ./inputs { OptionalChanceField, OptionalMoneyField }

pub view RedLinesEditor() {
  <p class="hint">
    "What can each side live with? These apply to every deal, and any of them can be left blank. They’re private: no link or printout has them."
  </p>
  for side in Side.all { <SideLimits side={side}/> }
}

view SideLimits(side: Side) {
  live limits = desk.red_lines.of(side)

  fn save(edited: Limits) {
    desk.change(plan => plan.set_red_lines(plan.red_lines.with_limits(side, edited)))
  }

  <section class="entries limits" aria-label="{side.label}’s red lines">
    <h3>"{side.label}’s red lines"</h3>
    <label>
      "Most it can afford to lose"
      <OptionalMoneyField
        label="Most the {side.name} can afford to lose"
        amount={@limits.most_loss}
        on.set={save(Limits { ..@limits, most_loss: value })}
      />
    </label>
    <label>
      "Highest chance of a loss"
      <OptionalChanceField
        label="Highest chance of a loss for the {side.name}"
        chance={@limits.most_chance}
        on.set={save(Limits { ..@limits, most_chance: value })}
      />
    </label>
  </section>
}
