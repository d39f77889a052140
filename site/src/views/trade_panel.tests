// What a move of the slider does, and what the panel says of it. haggling.tests has how long a
// trade lasts.
import test_tabs { BrowserTab, css, open_tab, role }
import ../page_helpers {
  deal_names, enter, first_offer, open_certain, open_deal, open_plan, open_traded, plan_for,
  set_best_case, shares, terms_shown, trade_slider, traded_offer,
}
import ../rules/fixtures { guarantee, percentage, recovery, small_run }
import ../rules/forecast { Forecast }
import ../rules/money { Rate }
import ../rules/run { Cost, Price, Run }

with test_tabs

test "lowering the guarantee raises the percentage, and the venue's income holds" {
  tab = open_certain()
  line_before = tab.attribute(css(".chart-company .chosen"), "points")
  tab.type(trade_slider, "1800")
  expect tab.attribute(css(".chart-company .before-trade"), "points") == line_before
  tab.type(trade_slider, "1000")
  expect terms_shown(tab) == "£1,000 at 40%"
  expect shares(tab)[2] == "£2,600.00"
  expect tab.is_visible(
    "The venue’s expected income holds: £2,600, against £2,600 with £2,000 guaranteed."
  )
  tab.click("Undo")
  expect terms_shown(tab) == "£2,000 at 20%" and tab.count(css(".before-trade")) == 0
}

test "sliding to both ends and back restores the deal exactly" {
  tab = open_tab("/")
  for amount in [0, 7750, 3350, 7000] { tab.type(trade_slider, "{amount}") }
  expect terms_shown(tab) == first_offer
}

test "a trade that can't hold is refused, and changes nothing" {
  tab = open_deal([guarantee(6000), percentage(40)])
  tab.type(trade_slider, "5500")
  expect tab.has_text(css(".verdict"), "The guarantee can’t go down to £5,500.")
  expect terms_shown(tab) == "£6,000 at 40%" and tab.value(trade_slider) == "6000"
}

// If the search tried the shifts one by one here, each move would take seconds.
test "the slider keeps up when a recovery takes the whole pot, so that no share makes a difference" {
  room = Cost { id: 0, name: "Room", side: :venue, amount: 20_000 }
  var plan =
    plan_for(Run { ..small_run(), costs: [room] }, [guarantee(200), percentage(1), recovery(0)])
  plan.forecast = Forecast { worst: 0, likeliest: 60, best: 100 }
  tab = open_plan(plan)
  for amount in 150..160 {
    enter(tab, "Guarantee to trade", "{amount}")
    expect tab.has_text(css(".verdict"), "can’t go down to £{amount}. However far")
  }
}

test "the page says why a share hasn't moved, or can't move further" {
  tab = open_deal([guarantee(1000), percentage(40)])
  tab.type(trade_slider, "500")
  expect tab.has_text(css(".verdict"), "still expects £2,000. On this forecast")
  enter(tab, "Guarantee to trade", "2100")
  expect tab.has_text(css(".verdict"), "rises from £2,000 to £2,100.")
  tab.click(role(:tab, "Halves"))
  expect tab.has_text(css(".verdict"), "A trade needs both")
}

fn verdict_on(tab: BrowserTab) -> Text { tab.texts(css(".verdict"))[0] }

test "a new forecast leaves a trade out of date, until the next move" {
  tab = open_traded()
  set_best_case(tab, 80)
  for _ in 0..2 {
    expect terms_shown(tab) == traded_offer
    expect verdict_on(tab).starts_with(
      "This trade is out of date: the venue expects £8,164.28, against £8,476.24 with £7,000 guaranteed."
    )
    tab.reload()
  }

  tab.type(trade_slider, "4000")
  expect terms_shown(tab) == "4.8% fee, £4,000 at 47.75% then 37.75%"
  expect verdict_on(tab)
    == "The venue’s expected income holds: £8,476.99, against £8,476.24 with £7,000 guaranteed."
  tab.click("Save as a new deal")
  expect deal_names(tab)[3] == "£4,000 guarantee"
    and terms_shown(tab) == "4.8% fee, £4,000 at 47.75% then 37.75%"
  tab.click(role(:tab, "Venue’s offer"))
  expect terms_shown(tab) == first_offer and not tab.is_visible("Put it back")
}

test "so does removing a cost that it recovered" {
  tab = open_traded()
  for step in ["Costs", "Remove Technician", "Terms"] { tab.click(step) }
  expect tab.is_visible("Removed Technician, and its recovery from 2 deals.")
  expect terms_shown(tab) == traded_offer
  expect verdict_on(tab).starts_with(
    "This trade is out of date: the venue expects £8,127.97, against £7,892.95 with £7,000 guaranteed."
  )
}

test "a trade isn't out of date while it would give the same rates" {
  tab = open_traded()
  holds = verdict_on(tab)
  expect holds.starts_with("The venue’s expected income holds")
  tab.reload()
  expect verdict_on(tab) == holds
  for fullness in [80, 95] { set_best_case(tab, fullness) }
  tab.click("Costs")
  enter(tab, "Wages", "5000")
  expect verdict_on(tab) == holds
  enter(tab, "Technician", "5000")
  expect verdict_on(tab).contains("out of date")
}

test "a trade that would now be refused is out of date, and stays so when a move is refused" {
  // A tenth of a house takes £1,000, so the venue gets just its guarantee.
  tab = open_certain()
  tab.type(trade_slider, "1000")
  set_best_case(tab, 10)
  out_of_date = "out of date: the venue expects £1,000, against £2,000 with £2,000 guaranteed."
  expect verdict_on(tab).contains(out_of_date)
  tab.type(trade_slider, "1500")
  expect verdict_on(tab).starts_with("The guarantee can’t go down to £1,500.")
  expect verdict_on(tab).contains(out_of_date) and terms_shown(tab) == "£1,000 at 40%"
}

test "the slider ends where the share reaches 0%, and a higher guarantee can be typed" {
  tab = open_tab("/")
  tab.type(trade_slider, "7700")
  expect tab.value("First percentage") != "0"
  tab.type(trade_slider, "7750")
  expect terms_shown(tab) == "4.8% fee, £7,750 at 0% then 0%"
  enter(tab, "Guarantee to trade", "8000")
  expect terms_shown(tab) == "4.8% fee, £8,000 at 0% then 0%"
  expect tab.attribute(trade_slider, "max") == "7750"
}

test "it ends on a notch, and never below the starting guarantee" {
  // Half a house takes £5,000.
  (amount, rate, end): (Amount, Rate, Str) = each(
    (100, 40, "2000"),
    (100, 40.01, "2050"),
    (100, 10.01, "505"),
    (3010, 40, "3050"),
    (0, 0, "0"),
  )
  tab = open_deal([guarantee(amount), percentage(rate)])
  expect tab.attribute(trade_slider, "max") == end
}

test "it ends at the largest guarantee, if even that needs a share" {
  run = Run { seats: 500, prices: [Price { name: "", shows: 200, ticket: 1000 }] }
  tab = open_plan(plan_for(run, [guarantee(0), percentage(40)]))
  expect tab.attribute(trade_slider, "max") == "10000000"
}

test "the slider goes back to the traded guarantee, once a forecast has made room for it again" {
  tab = open_tab("/")
  tab.type(trade_slider, "7500")
  set_best_case(tab, 60)

  // Asking for a box moves the test to Chromium, whose slider forgets a value beyond its end.
  expect tab.bounding_box(trade_slider).width > 0.0
  expect tab.value(trade_slider) == "7050"
  set_best_case(tab, 100)
  expect tab.value(trade_slider) == "7500"
}

test "the slider stays under the pointer as the buttons appear" {
  set_time_limit(2m)
  tab = open_tab("/")

  // These are about the narrowest of each layout, with the buttons below and beside the heading.
  tab.resize(each(340, 640, 712, 1056, 1140), 1200)
  before = tab.bounding_box(trade_slider).y - tab.bounding_box(css(".trade")).y
  tab.type(trade_slider, "3000")
  expect tab.bounding_box(trade_slider).y - tab.bounding_box(css(".trade")).y == before
}
