// The browser's own slider, except that it saves a half-typed figure before it moves, and that a
// finger has to tap it or drag it sideways. The browser's moves as soon as it's touched.
import ../rules/money { rounded }
import ./pressing

// In pixels, as the look draws it.
const thumb_width = 16.0

// The thumb's middle stops half its width from each end.
fn fraction_along(event: PointerEvent) -> F64 {
  (event.x - thumb_width / 2.0) / (event.width - thumb_width)
}

// It goes from 0 to `most`, which is a whole number of steps. `on.begin` comes before each
// `on.slide` that isn't carrying on a drag.
pub view Slider(at: Int, most: Int, step: Int = 1, on.begin, on.slide: Int, ...input) {
  live press = pressing.press(on.tap: go_under(value))

  // The browser puts the thumb on the nearest notch.
  live thumb = min(rounded(at, step) * step, most)

  // Whether this press has yet to move the thumb.
  var is_unanswered = false

  fn slide(to: Int) {
    if @is_unanswered or not @press.is_pressing { on.begin() }
    @is_unanswered = false
    on.slide(to)
  }

  fn go_under(event: PointerEvent) {
    steps = most / step
    notch = (fraction_along(event) * F64(steps)).round().to_int_clamped(0, steps) * step
    if notch != @thumb { slide(notch) }
  }

  fn is_on_thumb(event: PointerEvent) -> Bool {
    middle = F64(@thumb) / F64(max(most, 1))
    (fraction_along(event) - middle).abs() * (event.width - thumb_width) <= thumb_width / 2.0
  }

  fn release(event: PointerEvent) {
    // The browser makes nothing of a press on a thumb that a typed figure has just moved away.
    if @press.is_pressing and @is_unanswered and not is_on_thumb(event) { go_under(event) }
    @press.pointer_up(event)
  }

  <input
    type="range"
    min="0"
    max={most}
    step={step}
    value={at}
    on.input={if not @press.may_be_scrolling { slide(value) }}
    on.pointerdown={
      @is_unanswered = true
      @press.pointer_down(event)
    }
    on.pointermove={@press.pointer_move(event)}
    on.pointerup={release(event)}
    on.lostpointercapture={@press.after_pointer_up()}
    on.pointercancel={@press.pointer_cancel()}
    on.touchstart={@press.touch_start(event.handle)}
    on.touchend={@press.touch_end()}
    on.touchcancel={@press.touch_end()}
    ...
  />
}
