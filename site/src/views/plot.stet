// The area of a chart, where a place from left to right stands for an audience.
import ../desk
import ./pressing { Pressable }

// How far across it an audience is, from 0 for an empty house to 100 for a sellout.
pub fn across(tickets: Int) -> F64 { F64(tickets) * 100.0 / F64(desk.sellout.tickets) }

// Pressing it picks an audience.
pub view Plot(label: Str, children: view()) {
  live press = pressing.press(on.tap: pick(value), on.drag: pick(value), on.release: pick(value))

  fn pick(event: PointerEvent) {
    capacity = desk.sellout.tickets
    desk.pick_audience((event.x / event.width * F64(capacity)).round().to_int_clamped(0, capacity))
  }

  <Pressable
    press={@press}
    class="plot deal-{desk.deal.id}"
    role="img"
    aria-label={label}
    on.pointermove={@press.pointer_move(event)}
  >
    children()
  </Pressable>
  <div class="audiences" aria-hidden="true">
    for words in ["Empty", "25%", "Half full", "75%", "Sellout"] { <span>{words}</span> }
  </div>
}
