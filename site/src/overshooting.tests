// The cases that a forecast's slider pushes come back within the same drag.
import json
import random
import test_tabs { BrowserTab, css, role }
import ./gestures { Control, forecast_shown, open_sample, point_on }
import ./rules/forecast { Forecast }
import ./sample { sample_plan }
import ./views/sliders { half_thumb_pixels }

with test_tabs

// Presses a forecast's slider at a percentage, or carries on a drag to there.
fn hold_at(
  tab: BrowserTab,
  control: Control,
  percent: Int,
  is_first: Bool = false,
  by_finger: Bool = false,
) {
  (target, (width, y)) = (control.target, point_on(tab, control, 1.0))
  x = half_thumb_pixels + (width - 2.0 * half_thumb_pixels) * F64(percent) / 100.0
  if not by_finger {
    tab.point_at(target, x, y)
    if is_first { tab.pointer_down() }
  } else if is_first {
    tab.finger_down(target, x, y)
  } else {
    tab.finger_move(target, x, y)
  }
}

// Returns the forecast that's shown at each stop after the first, and then lets go.
fn drag_through(
  tab: BrowserTab,
  control: Control,
  stops: [Int],
  by_finger: Bool = false,
) -> List<Text> {
  hold_at(tab, control, stops[0], is_first: true, by_finger: by_finger)
  var shown = List<Text>()
  for stop in stops[1..] {
    hold_at(tab, control, stop, by_finger: by_finger)
    shown.push(forecast_shown(tab))
  }

  if by_finger { tab.finger_up() } else { tab.pointer_up() }
  shown
}

fn open_forecast() -> BrowserTab {
  tab = open_sample()
  tab.click(role(:tab, "Forecast"))
  tab
}

test "the cases that a drag has pushed come back with it, and one Undo takes it back" {
  set_time_limit(2m)
  tab = open_forecast()
  expect drag_through(tab, :worst, [10, 98, 70, 40]) == ["98 98 98", "70 70 95", "40 60 95"]
  expect tab.has_text(css(".summary"), "the venue can expect £9,252 ")
  tab.click("Undo")
  expect forecast_shown(tab) == "10 60 95"
  expect drag_through(tab, :best, [95, 2, 95]) == ["2 2 2", "10 60 95"]
  expect drag_through(tab, :worst, [10, 94, 10]) == ["94 94 95", "10 60 95"]
  expect tab.has_text(css(".summary"), "the venue can expect £8,833 ")
}

test "letting go keeps what was pushed, and so does each key" {
  tab = open_forecast()
  _ = drag_through(tab, :worst, [10, 70])
  expect drag_through(tab, :worst, [70, 10]) == ["10 70 95"]
  for key in ["end", "home"] { tab.press_in("Worst case", key) }
  expect forecast_shown(tab) == "0 100 100"
}

const cases: List<Control> = [:worst, :likeliest, :best]

test "in any drag, each other case is as near to where it began as the dragged one allows" {
  set_time_limit(5m)
  (tab, by_finger) = (open_forecast(), each(false, true))
  var dice = random.new(if by_finger { 1 } else { 2 }), began: List<Int> = [10, 60, 95]
  for turn in 0..9 {
    // It starts anywhere on the track, and its first move is too far for a tap.
    (dragged, first) = (turn % 3, dice.below(101))
    stops = [first, (first + 50) % 101, dice.below(101), dice.below(101)]
    expected = stops[1..].map(stop => List.filled_by(3, other => {
      if other < dragged {
        min(began[other], stop)
      } else if other > dragged {
        max(began[other], stop)
      } else {
        stop
      }
    }))

    expect drag_through(tab, cases[dragged], stops, by_finger: by_finger)
      == expected.map(it => "{it[0]} {it[1]} {it[2]}")
    began = copy expected[2]
  }
}

test "a drag doesn't bring back a case that another tab has changed meanwhile" {
  tab = open_forecast()
  hold_at(tab, :worst, 10, is_first: true)
  hold_at(tab, :worst, 20)
  var theirs = copy sample_plan
  theirs.forecast = Forecast { worst: 20, likeliest: 50, best: 80 }
  tab.store(:local, "plan", json.encode(theirs))
  for percent in [90, 30] { hold_at(tab, :worst, percent) }
  expect forecast_shown(tab) == "30 50 80"
}
