// Each side's risk under the chosen deal, to go by the slider.
import ../desk
import ../haggling
import ../numbers { exact }
import ../rules/risk { Risk }
import ../rules/run { Side }

pub view RiskFigures() {
  <div class="risk-figures">
    for side in Side.all {
      <SideRisk
        side={side}
        now={desk.risks.of(side)}
        before={if haggling.has_moved { haggling.starting_risks.of(side) } else { none }}
      />
    }
  </div>
}

view SideRisk(side: Side, now: Risk, before: Risk?) {
  <dl class={side.name}>
    <div>
      <dt>"{side.label}’s chance of a loss"</dt>
      <dd>"{now.chance_of_loss}%"</dd>
      if before is some(was) { <dd class="before">"was {was.chance_of_loss}%"</dd> }
    </div>
    <div>
      <dt>"{side.label}’s worst result"</dt>
      <dd>{exact(now.worst)}</dd>
      if before is some(was) { <dd class="before">"was {exact(was.worst)}"</dd> }
    </div>
  </dl>
}
