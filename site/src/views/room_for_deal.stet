// The guarantees that both sides can live with, as marks on the slider and in words.
import ../desk
import ../haggling
import ../numbers { pounds }
import ../rules/money { Amount, Pounds }
import ../rules/room { Trials, stretches }
import ../rules/run { Side }
import ../searching
import ../wording { describe_crossings, describe_stretches }
import ./sliders { half_thumb_rems }

// How far along the slider a guarantee is, as a percentage.
fn along(guarantee: Amount) -> F64 {
  F64(guarantee) * 100.0 / F64(max(haggling.notches.last(), 1))
}

// They stop where the thumb's middle does. The words say the same, so a screen reader can skip
// them.
pub view Marks() {
  <div class="marks" aria-hidden="true" style.margin-inline="{half_thumb_rems}rem">
    for at, stretch in searching.suiting key at {
      <span
        style.left="{along(stretch.low)}%"
        style.width="{along(stretch.high) - along(stretch.low)}%"
      ></span>
    }
  </div>
}

pub view RoomForDeal() {
  fn go_to_nearest() {
    haggling.offer(searching.way_out else return)

    // The button has gone, and the keyboard can carry on from here.
    Window.focus("trade-slider")
  }

  if not desk.red_lines.are_blank() {
    <div class="room">
      if haggling.can_trade { <div class="findings" role="status"><Findings/></div> }
      <div class="row standing">
        <p>"As it stands, this deal {describe_crossings(desk.crossings)}."</p>
        if searching.way_out is some(guarantee) {
          <button class="small" on.click={go_to_nearest()}>"Go to {pounds(guarantee)}"</button>
        }
      </div>
    </div>
  } else if haggling.can_trade {
    <p class="hint">"Enter red lines to see which guarantees both sides can live with."</p>
  }
}

view Findings() {
  if searching.trials is some(trials) {
    if searching.suiting.is_empty() {
      <p class="headline">"No guarantee that was tried suits both sides."</p>
      for side in Side.all { <SideAlone side={side} trials={trials}/> }
    } else {
      <p class="headline suits">"{describe_stretches(searching.suiting)} both sides."</p>
    }
    <small>{describe_step()}</small>
  } else if searching.has_failed {
    <p>"The search for room for a deal couldn’t start. Reload the page to try again."</p>
  } else {
    <p class="looking">"Looking for guarantees that suit both sides…"</p>
  }
}

view SideAlone(side: Side, trials: Trials) {
  <p class="alone {side.name}">
    "{describe_stretches(stretches(trials, desk.red_lines.only(side)))} the {side.name}."
  </p>
}

fn describe_step() -> Text {
  notches = haggling.notches
  step = "Tried in steps of {pounds(Pounds(notches.size * notches.stride()))}"
  if notches.stride() == 1 { return "{step}." }
  "{step}, and at the slider’s end. The notches between those may differ."
}
