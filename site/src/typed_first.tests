// A figure that's typed without Enter counts before the next press, drag or tap.
import json
import random
import test_tabs { BrowserTab, css, role }
import ./gestures { Control, Gesture, open_sample, perform, state_of }
import ./page_helpers { deal_names, first_offer, terms_shown, trade_slider, traded_offer }
import ./sample { sample_plan }

with test_tabs

test "a term that's typed without Enter is traded from, and put back" {
  set_time_limit(2m)
  (field, typed, traded, start) = each(
    (
      "Guaranteed minimum",
      "6000",
      "4.8% fee, £3,650 at 43.25% then 33.25%",
      "4.8% fee, £6,000 at 40% then 30%",
    ),
    (
      "First percentage",
      "35",
      "4.8% fee, £3,650 at 43.2% then 38.2%",
      "4.8% fee, £7,000 at 35% then 30%",
    ),
    (
      "Box office commission",
      "5",
      "5% fee, £3,850 at 45.84% then 35.84%",
      "5% fee, £7,000 at 40% then 30%",
    ),
  )
  tab = open_sample()
  tab.type(role(:field, field), typed)
  perform(tab, :press, :trade, 0.5)
  expect terms_shown(tab) == traded
  tab.click("Put it back")
  expect terms_shown(tab) == start
}

test "a press that becomes a drag, and a finger, trade from the typed term too" {
  set_time_limit(2m)
  gesture: Gesture = each(:press, :drag, :tap, :finger_drag)
  tab = open_sample(phone_width: if gesture is :press | :drag { none } else { 390 })
  tab.type("Guaranteed minimum", "6000")
  perform(tab, gesture, :trade, 0.5)
  expect tab.has_text(css(".verdict"), "against £8,404.58 with £6,000 guaranteed")
  if gesture == :press { expect tab.has_text(css(".verdict"), "holds: £8,406.08,") }
  tab.click("Put it back")
  expect terms_shown(tab) == "4.8% fee, £6,000 at 40% then 30%"
}

test "a press on the slider comes after a guarantee that's typed beside it" {
  tab = open_sample()
  tab.type("Guarantee to trade", "5000")
  perform(tab, :press, :trade, 0.5)
  expect terms_shown(tab) == "4.8% fee, £3,850 at 45.8% then 35.8%"
  tab.click("Put it back")
  expect terms_shown(tab) == first_offer
}

test "an audience that's pressed comes after one that's typed, and stays" {
  set_time_limit(2m)
  tab = open_sample()
  tab.type(role(:field, "Tickets sold"), "500")
  perform(tab, :press, each(:audience, :company_chart, :venue_chart), 0.75)
  tab.click(css("h1"))
  expect tab.has_text(css(".statement hgroup"), "· 75% full")
}

test "a click reaches a button that the typed figure moves away, unless the mouse is dragged off" {
  set_time_limit(2m)
  (tab, is_dragged_off) = (open_sample(), each(false, true))
  tab.resize(1400, 3000)
  button = role(:button, "Company’s worst result")
  top = tab.bounding_box(button).y

  // With nobody in the house, a notice of the debt makes the settlement taller.
  tab.type(role(:field, "Tickets sold"), "0")
  tab.point_at(button, 10.0, 10.0)
  tab.pointer_down()
  expect tab.bounding_box(button).y > top + 40.0
  if is_dragged_off { tab.point_at(css("h1"), 10.0, 10.0) }
  tab.pointer_up()
  expect tab.is_visible("The company owes £7,000.00.")
  expect tab.texts(css(".risk-table .deal-name"))[0]
    == if is_dragged_off { "Venue’s offer" } else { "Flat hire" }
}

test "but not one that the typed figure takes away" {
  tab = open_sample()
  tab.type(trade_slider, "3000")
  tab.type("First percentage", "35")
  tab.hover("Save as a new deal")
  tab.pointer_down()
  tab.pointer_up()
  expect terms_shown(tab) == "4.8% fee, £3,000 at 35% then 36.14%" and deal_names(tab).size == 3
}

test "nor does a term change places when the typed figure moves its handle" {
  tab = open_sample()
  tab.resize(420, 5000)
  before = tab.texts(css(".term h3"))
  tab.type("Guarantee to trade", "3000")
  tab.hover("Move Guarantee")
  tab.pointer_down()
  tab.pointer_up()
  expect terms_shown(tab) == traded_offer and tab.texts(css(".term h3")) == before
}

data Typing { part: Text, field: Text, text: Text }

// These two fields show beside any part, so they can be typed in while the forecast's sliders show.
const guarantee_to_trade = Typing { part: "Forecast", field: "Guarantee to trade", text: "5000" }
const tickets_sold = Typing { part: "Forecast", field: "Tickets sold", text: "500" }
const beside_forecast = [guarantee_to_trade, tickets_sold]

// There's each kind of field, and a figure that's refused.
const typings = [
  Typing { part: "Terms", field: "Guaranteed minimum", text: "6000" },
  Typing { part: "Terms", field: "Guaranteed minimum", text: "lots" },
  Typing { part: "Terms", field: "First percentage", text: "35" },
  Typing { part: "Terms", field: "Step 1 threshold", text: "15000" },
  Typing { part: "Terms", field: "The deal’s name", text: "Mine" },
  Typing { part: "House", field: "Seats", text: "200" },
  Typing { part: "Costs", field: "Technician", text: "3000" },
  Typing { part: "Red lines", field: "Most the company can afford to lose", text: "9000" },
  guarantee_to_trade,
  tickets_sold,
]

fn start_again(tab: BrowserTab, part: Str) {
  tab.store(:local, "plan", json.encode(sample_plan))
  tab.reload()
  tab.click(role(:tab, part))
}

fn expect_as_after_enter(
  tab: BrowserTab,
  typing: Typing,
  gesture: Gesture,
  control: Control,
  along: F64,
) {
  var results = List<(Text?, List<Text>)>()
  for has_enter in [true, false] {
    start_again(tab, typing.part)
    tab.type(role(:field, typing.field), typing.text)
    if has_enter { tab.press("enter") }
    perform(tab, gesture, control, along)
    results.push(state_of(tab))
  }

  expect results[1] == results[0]

  // Nothing is left in the field, to be saved later.
  tab.click(css("h1"))
  expect state_of(tab) == results[0]
}

test "any gesture on any control does what it would have after Enter" {
  set_time_limit(5m)
  (tab, gesture) = (open_sample(), each(Gesture.all))
  var dice = random.new(Int(gesture))
  for control in Control.all {
    choices = if control is :worst | :likeliest | :best { beside_forecast[..] } else { typings[..] }
    along = F64(20 + dice.below(70)) / 100.0
    expect_as_after_enter(tab, choices[dice.below(choices.size)], gesture, control, along)
  }
}

test "so it does whatever was typed" {
  set_time_limit(5m)
  (tab, gesture) = (open_sample(), each(Gesture.press, Gesture.tap))
  for typing in typings { expect_as_after_enter(tab, typing, gesture, :trade, 0.3) }
}

test "so it does on a thumb that the typed figure moves away" {
  set_time_limit(5m)
  tab = open_sample()
  for gesture in Gesture.all {
    expect_as_after_enter(tab, guarantee_to_trade, gesture, :trade, 0.89)
    expect_as_after_enter(tab, tickets_sold, gesture, :audience, 0.6)
  }
}
