// The sliders and the charts, under a browser's own mouse and touch input.
import json
import random
import test_tabs { BrowserTab, css, open_blank_tab, role, wait }
import ./page_helpers { enter }
import ./rules/forecast { Forecast }
import ./sample { sample_plan }

with test_tabs

table Control   | selector: Str {
  trade         | "#trade-slider"
  company_chart | ".chart-company .plot"
  venue_chart   | ".chart-venue .plot"
  audience      | "input[aria-label='Audience']"
  worst         | "input[aria-label='Worst case']"
  likeliest     | "input[aria-label='Likeliest']"
  best          | "input[aria-label='Best case']"
}

type Gesture = press | drag | tap | finger_drag

// The point that's this fraction of the way along a control.
fn point_on(tab: BrowserTab, control: Control, along: F64) -> (F64, F64) {
  box = tab.bounding_box(css(control.selector))
  (box.width * along, box.height / 2.0)
}

// A drag ends 40 pixels to the left of where it began.
fn perform(tab: BrowserTab, gesture: Gesture, control: Control, along: F64) {
  (target, (x, y)) = (css(control.selector), point_on(tab, control, along))
  if gesture is :press | :drag {
    tab.point_at(target, x, y)
    tab.pointer_down()
    if gesture == :drag { tab.point_at(target, x - 40.0, y) }
    tab.pointer_up()
  } else {
    tab.hover(target)
    top = tab.bounding_box(target).y
    tab.finger_down(target, x, y)
    if gesture == :finger_drag {
      // The finger stays level, even if the control has moved under it.
      tab.finger_move(target, x - 40.0, y + top - tab.bounding_box(target).y)
    }

    tab.finger_up()
  }
}

fn open_sample(phone_width: Int? = none) -> BrowserTab {
  tab = open_blank_tab()
  if phone_width is not none { tab.add_touch_screen() }
  tab.resize(phone_width else 1400, if phone_width is none { 1400 } else { 800 })
  tab.visit("/")
  tab
}

const term_fields = [
  "Box office commission",
  "Guaranteed minimum",
  "First percentage",
  "Step 1 percentage",
]

fn terms_shown(tab: BrowserTab) -> Text {
  term_fields.map(field => tab.value(role(:field, field))).join(" ")
}

test "a term that's typed without Enter is traded from, and put back" {
  set_time_limit(2m)
  (field, typed, traded, start) = each(
    ("Guaranteed minimum", "6000", "4.8 3,650 43.25 33.25", "4.8 6,000 40 30"),
    ("First percentage", "35", "4.8 3,650 43.2 38.2", "4.8 7,000 35 30"),
    ("Box office commission", "5", "5 3,850 45.84 35.84", "5 7,000 40 30"),
  )
  tab = open_sample()
  tab.type(role(:field, field), typed)
  perform(tab, :press, :trade, 0.5)
  expect terms_shown(tab) == traded
  tab.click("Put it back")
  expect terms_shown(tab) == start
}

test "a press that becomes a drag, and a finger, trade from the typed term too" {
  set_time_limit(2m)
  gesture: Gesture = each(:press, :drag, :tap, :finger_drag)
  tab = open_sample(phone_width: if gesture is :press | :drag { none } else { 390 })
  tab.type("Guaranteed minimum", "6000")
  perform(tab, gesture, :trade, 0.5)
  expect tab.has_text(css(".verdict"), "against £8,404.58 with £6,000 guaranteed")
  if gesture == :press { expect tab.has_text(css(".verdict"), "holds: £8,406.08,") }
  tab.click("Put it back")
  expect terms_shown(tab) == "4.8 6,000 40 30"
}

test "a press on the slider comes after a guarantee that's typed beside it" {
  tab = open_sample()
  tab.type("Guarantee to trade", "5000")
  perform(tab, :press, :trade, 0.5)
  expect terms_shown(tab) == "4.8 3,850 45.8 35.8"
  tab.click("Put it back")
  expect terms_shown(tab) == "4.8 7,000 40 30"
}

test "an audience that's pressed comes after one that's typed, and stays" {
  set_time_limit(2m)
  tab = open_sample()
  tab.type(role(:field, "Tickets sold"), "500")
  perform(tab, :press, each(:audience, :company_chart, :venue_chart), 0.75)
  tab.click(css("h1"))
  expect tab.has_text(css(".statement hgroup"), "· 75% full")
}

// All that a gesture could change: the saved plan, with any trade's starting terms, and the
// audience.
fn state_of(tab: BrowserTab) -> (Text?, List<Text>) {
  (tab.stored(:local, "plan"), tab.texts(css(".statement hgroup p")))
}

test "the tests here know of every slider and chart" {
  tab = open_sample()
  part = each("Terms", "House", "Costs", "Forecast", "Red lines")
  tab.click(role(:tab, part))
  expect tab.count(css("input[type=range], .plot"))
    == Control.all.sum(it => tab.count(css(it.selector)))
}

data Typing { part: Text, field: Text, text: Text }

// There's each kind of field, and a figure that's refused. The last two show beside any part.
const typings = [
  Typing { part: "Terms", field: "Guaranteed minimum", text: "6000" },
  Typing { part: "Terms", field: "Guaranteed minimum", text: "lots" },
  Typing { part: "Terms", field: "First percentage", text: "35" },
  Typing { part: "Terms", field: "Step 1 threshold", text: "15000" },
  Typing { part: "Terms", field: "The deal’s name", text: "Mine" },
  Typing { part: "House", field: "Seats", text: "200" },
  Typing { part: "Costs", field: "Technician", text: "3000" },
  Typing { part: "Red lines", field: "Most the company can afford to lose", text: "9000" },
  Typing { part: "Forecast", field: "Guarantee to trade", text: "5000" },
  Typing { part: "Forecast", field: "Tickets sold", text: "500" },
]

fn start_again(tab: BrowserTab, part: Str) {
  tab.store(:local, "plan", json.encode(sample_plan))
  tab.reload()
  tab.click(role(:tab, part))
}

fn expect_as_after_enter(
  tab: BrowserTab,
  typing: Typing,
  gesture: Gesture,
  control: Control,
  along: F64,
) {
  var results = List<(Text?, List<Text>)>()
  for has_enter in [true, false] {
    start_again(tab, typing.part)
    tab.type(role(:field, typing.field), typing.text)
    if has_enter { tab.press("enter") }
    perform(tab, gesture, control, along)
    results.push(state_of(tab))
  }

  expect results[1] == results[0]

  // Nothing is left in the field, to be saved later.
  tab.click(css("h1"))
  expect state_of(tab) == results[0]
}

test "any gesture on any control does what it would have after Enter" {
  set_time_limit(5m)
  (tab, gesture) = (open_sample(), each(Gesture.all))
  var dice = random.new(Int(gesture))
  for control in Control.all {
    choices = if control is :worst | :likeliest | :best { typings[8..] } else { typings[..] }
    along = F64(20 + dice.below(70)) / 100.0
    expect_as_after_enter(tab, choices[dice.below(choices.size)], gesture, control, along)
  }
}

test "so it does whatever was typed" {
  set_time_limit(5m)
  (tab, gesture) = (open_sample(), each(Gesture.press, Gesture.tap))
  for typing in typings { expect_as_after_enter(tab, typing, gesture, :trade, 0.3) }
}

test "so it does on a thumb that the typed figure moves away" {
  set_time_limit(5m)
  tab = open_sample()
  for gesture in Gesture.all {
    expect_as_after_enter(tab, typings[8], gesture, :trade, 0.89)
    expect_as_after_enter(tab, typings[9], gesture, :audience, 0.6)
  }
}

// The finger goes through each point of `path`, in pixels from where it landed. Returns how far the
// page scrolled.
fn swipe(tab: BrowserTab, target: Str, from: (F64, F64), path: [(F64, F64)]) -> F64 {
  // This leaves room above and below it on the screen.
  tab.hover(target)
  tab.scroll_by(target, 0.0, tab.bounding_box(target).y - 400.0)
  top = tab.bounding_box(target).y
  tab.finger_down(target, from.0, from.1)
  for (right, down) in path {
    scrolled = top - tab.bounding_box(target).y
    tab.finger_move(target, from.0 + right, from.1 + down + scrolled)
  }

  tab.finger_up()
  top - tab.bounding_box(target).y
}

fn swipe_up(tab: BrowserTab, control: Control, along: F64) -> F64 {
  swipe(tab, css(control.selector), point_on(tab, control, along), [(0.0, -200.0)])
}

fn forecast_shown(tab: BrowserTab) -> Text {
  ["Worst case", "Likeliest", "Best case"].map(case => tab.value(case)).join(" ")
}

// Roughly where the thumb or the cursor is on the sample, at 300 tickets.
table thumb_of(control: Control) -> F64 {
  :trade     => 0.88
  :likeliest => 0.59
  :best      => 0.92
  else       => 0.12
}

test "a swipe up from a chart or a slider only scrolls, on its thumb or away from it" {
  set_time_limit(2m)
  (tab, control) = (open_sample(phone_width: 360), each(Control.all))
  tab.click(role(:tab, "Forecast"))
  enter(tab, "Tickets sold", "300")
  for along in [thumb_of(control), 0.4] {
    expect swipe_up(tab, control, along) > 100.0
    expect tab.is_visible("The company owes £3,611.30.")
    expect tab.value("Guarantee to trade") == "7,000" and tab.texts(css(".share strong")) == ["40%"]
    expect tab.value(css(Control.trade.selector)) == "7000" and tab.value("Audience") == "300"
    expect forecast_shown(tab) == "10 60 95"
    expect not tab.is_visible("Put it back") and tab.is_disabled("Undo")
  }
}

test "a swipe leaves a trade, and what can be redone" {
  tab = open_sample(phone_width: 360)
  enter(tab, "Guarantee to trade", "5000")
  enter(tab, "Box office commission", "5")
  tab.click("Undo")
  expect swipe_up(tab, :trade, 0.3) > 100.0
  expect terms_shown(tab) == "4.8 5,000 44.86 34.86" and tab.is_visible("Put it back")
  tab.click("Redo")
  expect terms_shown(tab) == "5 5,000 44.86 34.86"
}

// How far along a control is, as a percentage.
fn position_of(tab: BrowserTab, control: Control) -> Int {
  slider = css(
    if control is :company_chart | :venue_chart {
      Control.audience.selector
    } else {
      control.selector
    }
  )
  (value, most) = (tab.value(slider).to_int(), tab.attribute(slider, "max")?.to_int())
  (value else panic("a slider has a value")) * 100 / (most else panic("and an end"))
}

test "a tap and a sideways drag move each of them, even after a swipe" {
  set_time_limit(2m)
  (tab, control) = (open_sample(phone_width: 360), each(Control.all))
  tab.click(role(:tab, "Forecast"))
  _ = swipe_up(tab, control, 0.2)
  perform(tab, :tap, control, 0.5)
  expect 49 <= position_of(tab, control) <= 50

  // The controls are 220 to 290 pixels wide, so 40 pixels is 14% to 18% of one.
  perform(tab, :finger_drag, control, 0.5)
  expect 31 <= position_of(tab, control) <= 36
}

test "no swipe changes anything, whatever it starts on, and a half-typed figure goes on waiting" {
  set_time_limit(5m)
  (tab, part) =
    (open_sample(phone_width: 360), each("Terms", "House", "Costs", "Forecast", "Red lines"))

  // The whole page is on this screen, so each thing stays where it was measured.
  tab.resize(360, 5000)
  tab.click(role(:tab, part))
  enter(tab, "Guarantee to trade", "5000")
  tab.type(role(:field, "Tickets sold"), "300")
  before = state_of(tab)
  within = if part == "Terms" { ".app" } else { ".editor-body" }
  for at, box in tab.bounding_boxes(css("{within} :is(button, input, select, .plot)")) {
    (x, y) = (box.x + box.width / 2.0, box.y + box.height / 2.0)
    tab.finger_down(css("html"), x, y)
    tab.finger_move(css("html"), x, y + if at % 2 == 0 { 150.0 } else { -min(y, 150.0) })
    tab.finger_up()
    expect state_of(tab) == before
  }

  expect tab.value(role(:field, "Tickets sold")) == "300"
}

// A thumb wobbles as it lands, swipes at a slant, or turns sideways once the page is moving.
const crooked_swipes: List<List<(F64, F64)>> = [
  [(6.0, 1.0), (6.0, -150.0)],
  [(-60.0, 100.0)],
  [(0.0, -60.0), (90.0, -70.0)],
]

test "nor does a crooked swipe, or a touch that's interrupted" {
  set_time_limit(5m)
  (tab, control) = (open_sample(phone_width: 360), each(Control.all))
  tab.click(role(:tab, "Forecast"))
  before = state_of(tab)
  (target, (x, y)) = (css(control.selector), point_on(tab, control, 0.4))
  for path in crooked_swipes {
    expect swipe(tab, target, (x, y), path).abs() > 20.0
    expect state_of(tab) == before
  }

  tab.finger_down(target, x, y)
  tab.cancel_touch()
  expect state_of(tab) == before and forecast_shown(tab) == "10 60 95"
}

test "the keys move a slider after a swipe from it" {
  tab = open_sample(phone_width: 360)
  _ = swipe_up(tab, :trade, 0.3)
  tab.press_in(css(Control.trade.selector), "left")
  expect tab.value("Guaranteed minimum") == "6,950"
}

test "a finger moves a term by resting on its handle first, or by tapping it and then a place" {
  set_time_limit(2m)
  (tab, handle) = (open_sample(phone_width: 360), "Move Box office commission")
  tab.resize(360, 5000)
  if each(true, false) {
    tab.finger_down(handle, 16.0, 16.0)
    wait(1s)
    tab.finger_move("Move Guarantee", 16.0, 40.0)
    tab.finger_up()
  } else {
    tab.tap(handle)
    tab.tap("Move Guarantee")
  }

  expect tab.texts(css(".term h3"))[..2] == ["1. Guarantee", "2. Box office commission"]
}

// Presses a forecast's slider at a percentage, or carries on a drag to there.
fn hold_at(
  tab: BrowserTab,
  control: Control,
  percent: Int,
  is_first: Bool = false,
  by_finger: Bool = false,
) {
  (target, (width, y)) = (css(control.selector), point_on(tab, control, 1.0))
  x = 8.0 + (width - 16.0) * F64(percent) / 100.0
  if not by_finger {
    tab.point_at(target, x, y)
    if is_first { tab.pointer_down() }
  } else if is_first {
    tab.finger_down(target, x, y)
  } else {
    tab.finger_move(target, x, y)
  }
}

// Returns the forecast that's shown at each stop after the first, and then lets go.
fn drag_through(
  tab: BrowserTab,
  control: Control,
  stops: [Int],
  by_finger: Bool = false,
) -> List<Text> {
  hold_at(tab, control, stops[0], is_first: true, by_finger: by_finger)
  var shown = List<Text>()
  for stop in stops[1..] {
    hold_at(tab, control, stop, by_finger: by_finger)
    shown.push(forecast_shown(tab))
  }

  if by_finger { tab.finger_up() } else { tab.pointer_up() }
  shown
}

fn open_forecast() -> BrowserTab {
  tab = open_sample()
  tab.click(role(:tab, "Forecast"))
  tab
}

test "the cases that a drag has pushed come back with it, and one Undo takes it back" {
  set_time_limit(2m)
  tab = open_forecast()
  expect drag_through(tab, :worst, [10, 98, 70, 40]) == ["98 98 98", "70 70 95", "40 60 95"]
  expect tab.has_text(css(".summary"), "the venue can expect £9,252 ")
  tab.click("Undo")
  expect forecast_shown(tab) == "10 60 95"
  expect drag_through(tab, :best, [95, 2, 95]) == ["2 2 2", "10 60 95"]
  expect drag_through(tab, :worst, [10, 94, 10]) == ["94 94 95", "10 60 95"]
  expect tab.has_text(css(".summary"), "the venue can expect £8,833 ")
}

test "letting go keeps what was pushed, and so does each key" {
  tab = open_forecast()
  _ = drag_through(tab, :worst, [10, 70])
  expect drag_through(tab, :worst, [70, 10]) == ["10 70 95"]
  for key in ["end", "home"] { tab.press_in("Worst case", key) }
  expect forecast_shown(tab) == "0 100 100"
}

const cases: List<Control> = [:worst, :likeliest, :best]

test "in any drag, each other case is as near to where it began as the dragged one allows" {
  set_time_limit(5m)
  (tab, by_finger) = (open_forecast(), each(false, true))
  var dice = random.new(if by_finger { 1 } else { 2 }), began: List<Int> = [10, 60, 95]
  for turn in 0..9 {
    // It starts anywhere on the track, and its first move is too far for a tap.
    (dragged, first) = (turn % 3, dice.below(101))
    stops = [first, (first + 50) % 101, dice.below(101), dice.below(101)]
    expected = stops[1..].map(stop => List.filled_by(3, other => {
      if other < dragged {
        min(began[other], stop)
      } else if other > dragged {
        max(began[other], stop)
      } else {
        stop
      }
    }))

    expect drag_through(tab, cases[dragged], stops, by_finger: by_finger)
      == expected.map(it => "{it[0]} {it[1]} {it[2]}")
    began = copy expected[2]
  }
}

test "a drag doesn't bring back a case that another tab has changed meanwhile" {
  tab = open_forecast()
  hold_at(tab, :worst, 10, is_first: true)
  hold_at(tab, :worst, 20)
  var theirs = copy sample_plan
  theirs.forecast = Forecast { worst: 20, likeliest: 50, best: 80 }
  tab.store(:local, "plan", json.encode(theirs))
  for percent in [90, 30] { hold_at(tab, :worst, percent) }
  expect forecast_shown(tab) == "30 50 80"
}
