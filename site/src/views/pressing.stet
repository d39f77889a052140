// Tells a press on a slider or a chart from a finger that's only scrolling the page.
import browser
import ./inputs { finish_typing }

// How many pixels a finger may wander and still be tapping.
const wobble = 10.0

// A mouse is pressing from the start. A finger has only landed, until it lifts or moves.
type Stage = idle | landed(x: F64, y: F64) | tapped(PointerEvent) | pressing | scrolling

// Pass it the control's pointer and touch events. It saves any half-typed figure as a finger turns
// out to be tapping or pressing.
pub helper press(on.tap: PointerEvent) {
  var stage = Stage.idle
  var pointer = 0

  pub live is_pressing = @stage is :pressing
  pub live may_be_scrolling = @stage is :landed(_, _) | :scrolling

  fn take_hold(stage: Stage) {
    finish_typing()
    @stage = stage
  }

  pub fn pointer_down(event: PointerEvent) {
    if event.button != 0 { return }
    @pointer = event.id
    @stage = if event.touch or event.pen {
      :landed(event.client_x, event.client_y)
    } else {
      :pressing
    }
  }

  // The browser won't let a touch be cancelled if it lands to stop a page that's still gliding.
  pub fn touch_start(handle: EventHandle) {
    if browser.event_of(handle)?.cancelable == false { @stage = :scrolling }
  }

  pub fn pointer_move(event: PointerEvent) {
    if event.id != @pointer { return }
    :landed(x, y) = @stage else return
    (across, down) = ((event.client_x - x).abs(), (event.client_y - y).abs())
    if max(across, down) <= wobble { return }
    if across > down { take_hold(:pressing) } else { @stage = :scrolling }
  }

  pub fn pointer_up(event: PointerEvent) {
    if event.id != @pointer { return }
    if @stage is :landed(_, _) { take_hold(:tapped(event)) } else { @stage = :idle }
  }

  // A tap waits for this next event, so that the typed figure has been saved and drawn.
  pub fn after_pointer_up() {
    :tapped(event) = copy @stage else return
    @stage = :idle
    on.tap(event)
  }

  // The browser has taken the finger over, but a slider goes on hearing it until it's lifted.
  pub fn pointer_cancel() {
    @stage = if @may_be_scrolling { :scrolling } else { :idle }
  }

  pub fn touch_end() {
    if @stage is :scrolling { @stage = :idle }
  }
}
