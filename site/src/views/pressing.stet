// What a press does. On a slider, a chart or a term's handle, it has to be told from a finger
// that's only scrolling the page.
//
// A figure that's half typed counts before a press does. Stet saves it before a mouse's
// `on.pointerdown`. A finger may yet be scrolling, so there it's saved by `take_hold`.
import browser

// How many pixels a finger may wander and still be tapping.
const wobble = 10.0

fn field_being_typed_in() -> HTMLElement? {
  document.query_selector("input:focus:not([type=range])")?.as<HTMLElement>()
}

// A mouse is pressing from the start. A finger has only landed, until it lifts or moves.
type Stage = idle | landed(x: F64, y: F64) | tapped(PointerEvent) | pressing | scrolling

// What a control hears of the pointer, through a `Pressable`:
// - `on.tap`, once a finger has lifted where it landed.
// - `on.drag`, as a mouse is pressed and moved, or a finger moves sideways.
// - `on.release`, as that mouse or finger lets go. Saving a typed figure can cost a drag its first
//   move, which may be its only one, so this is where a control catches up.
pub helper press(on.tap: PointerEvent, on.drag: PointerEvent, on.release: PointerEvent) {
  var stage = Stage.idle
  var pointer = 0

  pub live is_pressing = @stage is :pressing
  pub live may_be_scrolling = @stage is :landed(_, _) | :scrolling

  // The field reports its figure once the running handler has ended.
  fn take_hold(stage: Stage) {
    if field_being_typed_in() is some(field) { field.blur() }
    @stage = stage
  }

  pub fn pointer_down(event: PointerEvent) {
    if event.button == 0 {
      @pointer = event.id
      @stage = if event.touch or event.pen {
        :landed(event.client_x, event.client_y)
      } else {
        :pressing
      }
    }

    if @is_pressing { on.drag(event) }
  }

  // The browser won't let a touch be cancelled if it lands to stop a page that's still gliding.
  pub fn touch_start(handle: EventHandle) {
    if browser.event_of(handle)?.cancelable == false { @stage = :scrolling }
  }

  pub fn pointer_move(event: PointerEvent) {
    if event.id == @pointer and @stage is :landed(x, y) {
      (across, down) = ((event.client_x - x).abs(), (event.client_y - y).abs())
      if max(across, down) <= wobble { return }
      if across > down { take_hold(:pressing) } else { @stage = :scrolling }
    }

    if @is_pressing { on.drag(event) }
  }

  pub fn pointer_up(event: PointerEvent) {
    if @is_pressing { on.release(event) }
    if event.id != @pointer { return }
    if @stage is :landed(_, _) { take_hold(:tapped(event)) } else { @stage = :idle }
  }

  // A tap waits for this next event, so that the typed figure has been saved and drawn.
  pub fn after_pointer_up() {
    :tapped(event) = copy @stage else return
    @stage = :idle
    on.tap(event)
  }

  // The browser has taken the finger over, but a slider goes on hearing it until it's lifted.
  pub fn pointer_cancel() {
    @stage = if @may_be_scrolling { :scrolling } else { :idle }
  }

  // Until this, a slider that was swiped from would ignore the keys too.
  pub fn touch_end() {
    if @stage is :scrolling { @stage = :idle }
  }
}

// The box that's pressed, which gives `press` every event but `on.pointermove`. That one goes on
// the element that's to follow a drag, which is this box or an input inside it. If both had it, a
// slider would stop showing its value after a swipe.
pub view Pressable(press: press, children: view(), ...div) {
  <div
    on.pointerdown={press.pointer_down(event)}
    on.touchstart={press.touch_start(event.handle)}
    on.pointerup={press.pointer_up(event)}
    on.lostpointercapture={press.after_pointer_up()}
    on.pointercancel={press.pointer_cancel()}
    on.touchend={press.touch_end()}
    on.touchcancel={press.touch_end()}
    ...
  >
    children()
  </div>
}

// A button that a mouse pressed while a field was being typed in.
data HeldButton { button: browser.Element, down: browser.PointerEvent }

var held: HeldButton? = none

// Pressing a button saves a typed figure too, which can move the button from under the mouse before
// that lets go. So the button captures the mouse, and gets its click wherever it has gone.
pub fn keep_clicks(page: HTMLElement) {
  page.on_pointerdown(event => hold_button(event), capture: true)
  page.on_pointermove(event => let_go_if_dragged(event), capture: true)
  page.on_pointerup(_ => @held = none, capture: true)
}

fn hold_button(down: browser.PointerEvent) {
  if down.pointer_type != "mouse" or down.button != 0 or field_being_typed_in() is none { return }

  // A term's handle follows the mouse by itself.
  button = down.target?.as<browser.Element>()?.closest("button:not(.sortable-handle)") else return
  button.set_pointer_capture(down.pointer_id)
  @held = HeldButton { button, down }
}

// Dragging off a button still calls off its click.
fn let_go_if_dragged(move: browser.PointerEvent) {
  HeldButton { button, down } = copy @held else return
  distance = max((move.client_x - down.client_x).abs(), (move.client_y - down.client_y).abs())
  if move.pointer_id != down.pointer_id or distance <= wobble { return }
  button.release_pointer_capture(down.pointer_id)
  @held = none
}

// A term is dragged up and down, as a swipe is, so a finger has to hold its handle this long first.
const hold_before_drag = 400ms
var touched_at = Clock.monotonic()

// A sortable list stops a finger on a handle from scrolling, by cancelling its moves. So it isn't
// told of those during the hold, and a swipe is left to the browser, which calls off the drag.
pub fn let_swipes_scroll(list: HTMLElement) {
  list.on_touchstart(_ => @touched_at = Clock.monotonic(), passive: true)
  list.on_touchmove(
    event => if Clock.monotonic() - @touched_at < hold_before_drag { event.stop_propagation() },
    capture: true,
    passive: true,
  )
}
