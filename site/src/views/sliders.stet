// The browser's own slider, which saves a half-typed figure before it moves.
import ./inputs { finish_typing }

// In pixels, as the look draws it.
const thumb_width = 16.0

// The thumb's middle stops half its width from each end.
fn fraction_along(event: PointerEvent) -> F64 {
  (event.x - thumb_width / 2.0) / (event.width - thumb_width)
}

// It goes from 0 to `most`, which is a whole number of steps.
pub view Slider(at: Int, most: Int, step: Int = 1, on.slide: Int, ...input) {
  // Whether there's a press that hasn't yet moved the thumb.
  var is_unanswered = false

  fn notch_under(event: PointerEvent) -> Int {
    (fraction_along(event) * F64(most / step)).round().to_int_clamped(0, most / step) * step
  }

  fn is_on_thumb(event: PointerEvent) -> Bool {
    middle = F64(min(at, most)) / F64(max(most, 1))
    (fraction_along(event) - middle).abs() * (event.width - thumb_width) <= thumb_width / 2.0
  }

  fn press(event: PointerEvent) {
    finish_typing()
    @is_unanswered = event.button == 0
  }

  fn slide(to: Int) {
    @is_unanswered = false
    on.slide(to)
  }

  // A typed figure can take the thumb from under a press, which the browser then makes nothing of.
  fn release(event: PointerEvent) {
    if @is_unanswered and not is_on_thumb(event) { slide(notch_under(event)) }
    @is_unanswered = false
  }

  <input
    type="range"
    min="0"
    max={most}
    step={step}
    value={at}
    on.pointerdown={press(event)}
    on.input={slide(value)}
    on.pointerup={release(event)}
    ...
  />
}
