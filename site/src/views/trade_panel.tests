import random
import test_tabs { BrowserTab, css, open_tab, role }
import ../page_helpers { deal_names, enter, open_deal, open_plan, plan_for, shares }
import ../rules/fixtures { guarantee, percentage, recovery, small_run }
import ../rules/forecast { Forecast }
import ../rules/money { Rate }
import ../rules/run { Cost, Price, Run }

with test_tabs

const slider = "Guarantee against percentage"

// The guarantee and the percentage, as the deal's own terms show them.
fn figures(tab: BrowserTab) -> Text {
  "{tab.value("Guaranteed minimum")} and {tab.value("First percentage")}"
}

// The venue expects £2,000, and 20% of the other £3,000.
fn open_trade() -> BrowserTab {
  open_deal([guarantee(2000, is_on_top: true), percentage(20)])
}

test "lowering the guarantee raises the percentage, and the venue's income holds" {
  tab = open_trade()
  line_before = tab.attribute(css(".chart-company .chosen"), "points")
  tab.type(slider, "1800")
  expect tab.attribute(css(".chart-company .before-trade"), "points") == line_before
  tab.type(slider, "1000")
  expect figures(tab) == "1,000 and 40" and tab.texts(css(".share strong")) == ["40%"]
  expect shares(tab)[2] == "£2,600.00"
  expect tab.is_visible(
    "The venue’s expected income holds: £2,600, against £2,600 with £2,000 guaranteed."
  )
  tab.click("Undo")
  expect figures(tab) == "2,000 and 20" and tab.count(css(".before-trade")) == 0
}

test "sliding to both ends and back restores the deal exactly" {
  tab = open_tab("/")
  for amount in [0, 7750, 3350, 7000] { tab.type(slider, "{amount}") }
  expect figures(tab) == "7,000 and 40" and tab.value("Step 1 percentage") == "30"
}

test "a trade can be put back, or saved beside the deal that it began from" {
  tab = open_trade()
  tab.type(slider, "0")
  tab.click("Put it back")
  expect figures(tab) == "2,000 and 20"
  enter(tab, "Guarantee to trade", "1000")
  tab.click("Save as a new deal")
  expect deal_names(tab) == ["Offer", "Halves", "£1,000 guarantee"]
  expect figures(tab) == "1,000 and 40"
  tab.click(role(:tab, "Offer"))
  expect figures(tab) == "2,000 and 20"
}

test "after a change to the run, the next move works from the starting terms" {
  tab = open_trade()
  tab.type(slider, "1000")
  tab.click("House")
  enter(tab, "Seats", "100")
  tab.type(slider, "0")

  // That's £2,000 and 20% of £8,000, out of £10,000.
  expect tab.texts(css(".share strong")) == ["36%"]
}

test "a trade that can't hold is refused, and changes nothing" {
  tab = open_deal([guarantee(6000), percentage(40)])
  tab.type(slider, "5500")
  expect tab.has_text(css(".verdict"), "The guarantee can’t go down to £5,500.")
  expect figures(tab) == "6,000 and 40" and tab.value(slider) == "6000"
}

// If the search tried the shifts one by one here, each move would take seconds.
test "the slider keeps up when a recovery takes the whole pot, so that no share makes a difference" {
  room = Cost { id: 0, name: "Room", side: :venue, amount: 20_000 }
  var plan =
    plan_for(Run { ..small_run(), costs: [room] }, [guarantee(200), percentage(1), recovery(0)])
  plan.forecast = Forecast { worst: 0, likeliest: 60, best: 100 }
  tab = open_plan(plan)
  for amount in 150..160 {
    enter(tab, "Guarantee to trade", "{amount}")
    expect tab.has_text(css(".verdict"), "can’t go down to £{amount}. However far")
  }
}

test "the page says why a share hasn't moved, or can't move further" {
  tab = open_deal([guarantee(1000), percentage(40)])
  tab.type(slider, "500")
  expect tab.has_text(css(".verdict"), "still expects £2,000. On this forecast")
  enter(tab, "Guarantee to trade", "2100")
  expect tab.has_text(css(".verdict"), "rises from £2,000 to £2,100.")
  tab.click(role(:tab, "Halves"))
  expect tab.has_text(css(".verdict"), "A trade needs both")
}

test "a trade can still be put back after another deal has been traded" {
  tab = open_tab("/")
  tab.type(slider, "3000")
  tab.click(role(:tab, "Company’s counter"))
  tab.type(slider, "1000")
  tab.click(role(:tab, "Venue’s offer"))
  tab.click("Put it back")
  expect figures(tab) == "7,000 and 40"
}

test "however two deals' trades are interleaved, made or refused, each goes back to its own terms" {
  set_time_limit(2m)
  originals = [("Venue’s offer", "7,000 and 40"), ("Company’s counter", "3,000 and 45")]
  var dice = random.new(each(0..3))
  tab = open_tab("/")

  // On this forecast, a low guarantee is refused.
  tab.click("Forecast")
  tab.type("Best case", "20")
  tab.click("Terms")
  for _ in 0..8 {
    tab.click(role(:tab, originals[dice.below(2)].0))
    enter(tab, "Guarantee to trade", "{dice.below(12_000)}")
  }

  for (name, original) in originals {
    tab.click(role(:tab, name))
    if tab.is_visible("Put it back") { tab.click("Put it back") }
    expect figures(tab) == original
  }
}

// The sample's "Venue’s offer", slid from £7,000 to £3,000.
fn open_slid() -> BrowserTab {
  tab = open_tab("/")
  tab.type(slider, "3000")
  expect figures(tab) == "3,000 and 46.14" and tab.value("Step 1 percentage") == "36.14"
  tab
}

fn expect_the_first_offer(tab: BrowserTab) {
  expect figures(tab) == "7,000 and 40" and tab.value("Step 1 percentage") == "30"
  expect not tab.is_visible("Put it back")
}

fn set_best_case(tab: BrowserTab, fullness: Int) {
  tab.click(role(:tab, "Forecast"))
  tab.type("Best case", "{fullness}")
  tab.click(role(:tab, "Terms"))
}

test "a trade can be put back after a reload" {
  tab = open_slid()
  tab.reload()
  tab.click("Put it back")
  expect_the_first_offer(tab)
}

test "and after a change to the forecast" {
  tab = open_slid()
  set_best_case(tab, 80)
  tab.click("Put it back")
  expect_the_first_offer(tab)
}

test "and after a cost is removed, whose recovery doesn't come back or pass to a new cost" {
  tab = open_slid()
  for step in ["Costs", "Remove Technician", "Add a venue cost", "Terms", "Put it back"] {
    tab.click(step)
  }

  expect_the_first_offer(tab)
  expect tab.texts(css(".term h3"))
    == ["1. Box office commission", "2. Guarantee", "3. Venue’s percentage"]
}

test "a trade that's kept can't be put back, until that's undone" {
  tab = open_slid()
  tab.reload()
  tab.click("Keep it")
  expect figures(tab) == "3,000 and 46.14" and tab.value("Step 1 percentage") == "36.14"
  expect not tab.is_visible("Put it back") and not tab.is_visible("Keep it")
  tab.click("Undo")
  tab.click("Put it back")
  expect_the_first_offer(tab)
}

test "the next trade begins from the terms that were kept" {
  tab = open_slid()
  tab.click("Keep it")
  tab.type(slider, "0")
  tab.click("Put it back")
  expect figures(tab) == "3,000 and 46.14"
}

fn verdict_on(tab: BrowserTab) -> Text { tab.texts(css(".verdict"))[0] }

test "a new forecast leaves a trade out of date, until the next move" {
  tab = open_slid()
  set_best_case(tab, 80)
  for _ in 0..2 {
    expect figures(tab) == "3,000 and 46.14" and tab.value("Step 1 percentage") == "36.14"
    expect verdict_on(tab).starts_with(
      "This trade is out of date: the venue expects £8,164.28, against £8,476.24 with £7,000 guaranteed."
    )
    tab.reload()
  }

  tab.type(slider, "4000")
  expect figures(tab) == "4,000 and 47.75" and tab.value("Step 1 percentage") == "37.75"
  expect verdict_on(tab)
    == "The venue’s expected income holds: £8,476.99, against £8,476.24 with £7,000 guaranteed."
  tab.click("Save as a new deal")
  expect deal_names(tab)[3] == "£4,000 guarantee" and figures(tab) == "4,000 and 47.75"
  tab.click(role(:tab, "Venue’s offer"))
  expect_the_first_offer(tab)
}

test "a trade isn't out of date while it would give the same rates" {
  tab = open_slid()
  holds = verdict_on(tab)
  expect holds.starts_with("The venue’s expected income holds")
  tab.reload()
  expect verdict_on(tab) == holds
  for fullness in [80, 95] { set_best_case(tab, fullness) }
  tab.click("Costs")
  enter(tab, "Wages", "5000")
  expect verdict_on(tab) == holds
  enter(tab, "Technician", "5000")
  expect verdict_on(tab).contains("out of date")
}

test "a trade that would now be refused is out of date, and stays so when a move is refused" {
  // A tenth of a house takes £1,000, so the venue gets just its guarantee.
  tab = open_trade()
  tab.type(slider, "1000")
  set_best_case(tab, 10)
  out_of_date = "out of date: the venue expects £1,000, against £2,000 with £2,000 guaranteed."
  expect verdict_on(tab).contains(out_of_date)
  tab.type(slider, "1500")
  expect verdict_on(tab).starts_with("The guarantee can’t go down to £1,500.")
  expect verdict_on(tab).contains(out_of_date) and figures(tab) == "1,000 and 40"
}

test "the slider ends where the share reaches 0%, and a higher guarantee can be typed" {
  tab = open_tab("/")
  tab.type(slider, "7700")
  expect figures(tab) != "7,700 and 0"
  tab.type(slider, "7750")
  expect figures(tab) == "7,750 and 0" and tab.value("Step 1 percentage") == "0"
  enter(tab, "Guarantee to trade", "8000")
  expect figures(tab) == "8,000 and 0" and tab.value("Step 1 percentage") == "0"
  expect tab.attribute(css(".beam input"), "max") == "7750"
}

test "it ends on a notch, and never below the starting guarantee" {
  // Half a house takes £5,000.
  (amount, rate, end): (Amount, Rate, Str) = each(
    (100, 40, "2000"),
    (100, 40.01, "2050"),
    (100, 10.01, "505"),
    (3010, 40, "3050"),
    (0, 0, "0"),
  )
  tab = open_deal([guarantee(amount), percentage(rate)])
  expect tab.attribute(css(".beam input"), "max") == end
}

test "it ends at the largest guarantee, if even that needs a share" {
  run = Run { seats: 500, prices: [Price { name: "", shows: 200, ticket: 1000 }] }
  tab = open_plan(plan_for(run, [guarantee(0), percentage(40)]))
  expect tab.attribute(css(".beam input"), "max") == "10000000"
}

test "the slider goes back to the traded guarantee, once a forecast has made room for it again" {
  tab = open_tab("/")
  tab.type(slider, "7500")
  set_best_case(tab, 60)

  // Asking for a box moves the test to Chromium, whose slider forgets a value beyond its end.
  expect tab.bounding_box(css(".beam input")).width > 0.0
  expect tab.value(slider) == "7050"
  set_best_case(tab, 100)
  expect tab.value(slider) == "7500"
}

test "the slider stays under the pointer as the buttons appear" {
  set_time_limit(2m)
  tab = open_tab("/")

  // These are about the narrowest of each layout, with the buttons below and beside the heading.
  tab.resize(each(340, 640, 712, 1056, 1140), 1200)
  before = tab.bounding_box(css(".beam input")).y - tab.bounding_box(css(".trade")).y
  tab.type(slider, "3000")
  expect tab.bounding_box(css(".beam input")).y - tab.bounding_box(css(".trade")).y == before
}
