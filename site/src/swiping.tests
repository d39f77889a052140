// A swipe up or down only scrolls.
import test_tabs { BrowserTab, css, role, wait }
import ./gestures { Control, forecast_shown, open_sample, perform, point_on, state_of }
import ./page_helpers { enter, terms_shown, trade_slider }

with test_tabs

// The finger goes through each point of `path`, in pixels from where it landed. Returns how far the
// page scrolled.
fn swipe(tab: BrowserTab, target: Str, from: (F64, F64), path: [(F64, F64)]) -> F64 {
  // This leaves room above and below it on the screen.
  tab.hover(target)
  tab.scroll_by(target, 0.0, tab.bounding_box(target).y - 400.0)
  top = tab.bounding_box(target).y
  tab.finger_down(target, from.0, from.1)
  for (right, down) in path {
    scrolled = top - tab.bounding_box(target).y
    tab.finger_move(target, from.0 + right, from.1 + down + scrolled)
  }

  tab.finger_up()
  top - tab.bounding_box(target).y
}

fn swipe_up(tab: BrowserTab, control: Control, along: F64) -> F64 {
  swipe(tab, control.target, point_on(tab, control, along), [(0.0, -200.0)])
}

// Roughly where the thumb or the cursor is on the sample, at 300 tickets.
table thumb_of(control: Control) -> F64 {
  :trade     => 0.88
  :likeliest => 0.59
  :best      => 0.92
  else       => 0.12
}

test "a swipe up from a chart or a slider only scrolls, on its thumb or away from it" {
  set_time_limit(2m)
  (tab, control) = (open_sample(phone_width: 360), each(Control.all))
  tab.click(role(:tab, "Forecast"))
  enter(tab, "Tickets sold", "300")
  for along in [thumb_of(control), 0.4] {
    expect swipe_up(tab, control, along) > 100.0
    expect tab.is_visible("The company owes £3,611.30.")
    expect tab.value("Guarantee to trade") == "7,000" and tab.texts(css(".share strong")) == ["40%"]
    expect tab.value(trade_slider) == "7000" and tab.value("Audience") == "300"
    expect forecast_shown(tab) == "10 60 95"
    expect not tab.is_visible("Put it back") and tab.is_disabled("Undo")
  }
}

test "a swipe leaves a trade, and what can be redone" {
  tab = open_sample(phone_width: 360)
  enter(tab, "Guarantee to trade", "5000")
  enter(tab, "Box office commission", "5")
  tab.click("Undo")
  expect swipe_up(tab, :trade, 0.3) > 100.0
  expect terms_shown(tab) == "4.8% fee, £5,000 at 44.86% then 34.86%"
    and tab.is_visible("Put it back")
  tab.click("Redo")
  expect terms_shown(tab) == "5% fee, £5,000 at 44.86% then 34.86%"
}

// How far along a control is, as a percentage.
fn position_of(tab: BrowserTab, control: Control) -> Int {
  slider = if control is :company_chart | :venue_chart {
    Control.audience.target
  } else {
    control.target
  }

  (value, most) = (tab.value(slider).to_int(), tab.attribute(slider, "max")?.to_int())
  (value else panic("a slider has a value")) * 100 / (most else panic("and an end"))
}

test "a tap and a sideways drag move each of them, even after a swipe" {
  set_time_limit(2m)
  (tab, control) = (open_sample(phone_width: 360), each(Control.all))
  tab.click(role(:tab, "Forecast"))
  _ = swipe_up(tab, control, 0.2)
  perform(tab, :tap, control, 0.5)
  expect 49 <= position_of(tab, control) <= 50

  // The controls are 220 to 290 pixels wide, so 40 pixels is 14% to 18% of one.
  perform(tab, :finger_drag, control, 0.5)
  expect 31 <= position_of(tab, control) <= 36
}

test "no swipe changes anything, whatever it starts on, and a half-typed figure goes on waiting" {
  set_time_limit(5m)
  (tab, part) =
    (open_sample(phone_width: 360), each("Terms", "House", "Costs", "Forecast", "Red lines"))

  // The whole page is on this screen, so each thing stays where it was measured.
  tab.resize(360, 5000)
  tab.click(role(:tab, part))
  enter(tab, "Guarantee to trade", "5000")
  tab.type(role(:field, "Tickets sold"), "300")
  before = state_of(tab)
  within = if part == "Terms" { ".app" } else { ".editor-body" }
  for at, box in tab.bounding_boxes(css("{within} :is(button, input, select, .plot)")) {
    (x, y) = (box.x + box.width / 2.0, box.y + box.height / 2.0)
    tab.finger_down(css("html"), x, y)
    tab.finger_move(css("html"), x, y + if at % 2 == 0 { 150.0 } else { -min(y, 150.0) })
    tab.finger_up()
    expect state_of(tab) == before
  }

  expect tab.value(role(:field, "Tickets sold")) == "300"
}

// A thumb wobbles as it lands, swipes at a slant, or turns sideways once the page is moving.
const crooked_swipes: List<List<(F64, F64)>> = [
  [(6.0, 1.0), (6.0, -150.0)],
  [(-60.0, 100.0)],
  [(0.0, -60.0), (90.0, -70.0)],
]

test "nor does a crooked swipe, or a touch that's interrupted" {
  set_time_limit(5m)
  (tab, control) = (open_sample(phone_width: 360), each(Control.all))
  tab.click(role(:tab, "Forecast"))
  before = state_of(tab)
  (target, (x, y)) = (control.target, point_on(tab, control, 0.4))
  for path in crooked_swipes {
    expect swipe(tab, target, (x, y), path).abs() > 20.0
    expect state_of(tab) == before
  }

  tab.finger_down(target, x, y)
  tab.cancel_touch()
  expect state_of(tab) == before and forecast_shown(tab) == "10 60 95"
}

test "a finger that wobbles taps, and one that goes further across than down drags" {
  set_time_limit(2m)

  // The chart is about 220 pixels wide, so 40 pixels is 18% of it.
  (move, audience) = each(
    ((0.0, 8.0), "· 25% full"),
    ((40.0, 30.0), "· 43% full"),
    ((30.0, 40.0), "· 1,728 tickets"),
  )
  tab = open_sample(phone_width: 360)
  _ = swipe(tab, Control.company_chart.target, point_on(tab, :company_chart, 0.25), [move])
  expect tab.has_text(css(".statement hgroup"), audience)
}

test "the keys move a slider after a swipe from it" {
  tab = open_sample(phone_width: 360)
  _ = swipe_up(tab, :trade, 0.3)
  tab.press_in(trade_slider, "left")
  expect tab.value("Guaranteed minimum") == "6,950"
}

test "a slider goes on showing its value after a swipe from it" {
  tab = open_sample(phone_width: 360)
  _ = swipe_up(tab, :trade, 0.3)
  enter(tab, "Guarantee to trade", "2000")
  expect tab.value(trade_slider) == "2000"
}

test "a finger moves a term by resting on its handle first, or by tapping it and then a place" {
  set_time_limit(2m)
  (tab, handle) = (open_sample(phone_width: 360), "Move Box office commission")
  tab.resize(360, 5000)
  if each(true, false) {
    tab.finger_down(handle, 16.0, 16.0)
    wait(1s)
    tab.finger_move("Move Guarantee", 16.0, 40.0)
    tab.finger_up()
  } else {
    tab.tap(handle)
    tab.tap("Move Guarantee")
  }

  expect tab.texts(css(".term h3"))[..2] == ["1. Guarantee", "2. Box office commission"]
}

test "a tap on the thumb leaves a guarantee that's between notches, or beyond the slider's end" {
  set_time_limit(2m)
  (typed, along) = each(("3,890", 0.502), ("8,000", 0.99))
  tab = open_sample(phone_width: 360)
  enter(tab, "Guarantee to trade", typed)
  perform(tab, :tap, :trade, along)
  expect tab.value("Guaranteed minimum") == typed
}
