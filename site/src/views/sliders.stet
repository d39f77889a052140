// The browser's own slider, except that it saves a half-typed figure before it moves, and that a
// finger has to tap it or drag it sideways. The browser's moves as soon as it's touched.
import ../rules/money { rounded }
import ./pressing { Pressable }

// The thumb's middle stops half its width from each end. The look draws the thumb in rems, and a
// rem is 16 pixels at the browser's usual size of text.
pub const half_thumb_rems = 0.5
pub const half_thumb_pixels = half_thumb_rems * 16.0

// How far the thumb's middle can go, in pixels.
fn travel(event: PointerEvent) -> F64 { event.width - 2.0 * half_thumb_pixels }

fn fraction_along(event: PointerEvent) -> F64 { (event.x - half_thumb_pixels) / travel(event) }

// It goes from 0 to `most`, which is a whole number of steps. `on.begin` comes before each
// `on.slide` that isn't carrying on a drag.
pub view Slider(at: Int, most: Int, step: Int = 1, on.begin, on.slide: Int, ...input) {
  // The browser follows a drag by itself.
  live press = pressing.press(on.tap: go_under(value), on.release: catch_up(value))

  // The browser puts the thumb on the nearest notch.
  live thumb = min(rounded(at, step) * step, most)

  // Whether this press has yet to move the thumb.
  var is_unanswered = false

  fn slide(to: Int) {
    if @is_unanswered or not @press.is_pressing { on.begin() }
    @is_unanswered = false
    on.slide(to)
  }

  fn go_under(event: PointerEvent) {
    steps = most / step
    notch = (fraction_along(event) * F64(steps)).round().to_int_clamped(0, steps) * step
    if notch != @thumb { slide(notch) }
  }

  fn is_on_thumb(event: PointerEvent) -> Bool {
    middle = F64(@thumb) / F64(max(most, 1))
    (fraction_along(event) - middle).abs() * travel(event) <= half_thumb_pixels
  }

  // The browser makes nothing of a press on a thumb that a typed figure has just moved away.
  fn catch_up(event: PointerEvent) {
    if @is_unanswered and not is_on_thumb(event) { go_under(event) }
  }

  <Pressable press={@press} class="slider">
    <input
      type="range"
      min="0"
      max={most}
      step={step}
      value={at}
      on.input={if not @press.may_be_scrolling { slide(value) }}
      on.pointerdown={@is_unanswered = true}
      on.pointermove={@press.pointer_move(event)}
      ...
    />
  </Pressable>
}
