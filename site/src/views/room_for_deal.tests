import json
import test_tabs { BrowserTab, css, open_blank_tab, open_tab, role, wait }
import ../page_helpers {
  deal_names, enter, first_offer, open_certain, open_deal, open_plan, open_with_lines, plan_for,
  saved_plan, set_line, set_most_losses, terms_shown, trade_slider,
}
import ../rules/fixtures { guarantee, percentage }
import ../rules/forecast { Forecast }
import ../rules/run { Cost, Price, Run }

with test_tabs

const looking = "Looking for guarantees that suit both sides…"

// What the page says once its search has had time to end.
fn findings(tab: BrowserTab) -> List<Text> {
  wait(1s)
  tab.texts(css(".findings p"))
}

fn button(tab: BrowserTab) -> Text? { tab.texts(css(".room button")).first() }

test "the stretch that suits both sides follows their lines" {
  set_time_limit(2m)
  tab = open_tab("/")
  expect findings(tab) == [] and tab.count(css(".marks span")) == 0
  set_most_losses(tab, "9000", "5000")
  expect findings(tab) == ["£3,700 to £4,750 suits both sides."]
  expect tab.texts(css(".findings small")) == ["Tried in steps of £50."]
  set_line(tab, :venue_loss, "4,999.99")
  expect findings(tab) == ["£3,750 to £4,750 suits both sides."]
  set_most_losses(tab, "", "")
  expect findings(tab) == [] and tab.count(css(".marks span")) == 0
}

test "there may be two, and moving the slider neither changes them nor starts a new search" {
  set_time_limit(2m)
  tab = open_tab("/")
  set_line(tab, :venue_chance, "50")
  both: List<Text> = ["£0 to £5,550 and £7,500 to £7,750 suit both sides."]
  expect findings(tab) == both and tab.count(css(".marks span")) == 2
  tab.type(trade_slider, "3000")
  expect tab.texts(css(".findings p")) == both
  tab.reload()
  expect findings(tab) == both
}

test "if nothing suits, it gives each side's own stretches, and follows the forecast and Undo" {
  set_time_limit(2m)
  apart: List<Text> = [
    "No guarantee that was tried suits both sides.",
    "£0 to £1,550 suits the company.",
    "£4,700 to £7,750 suits the venue.",
  ]
  tab = open_tab("/")
  set_most_losses(tab, "7000", "4000")
  expect findings(tab) == apart and tab.count(css(".marks span")) == 0 and button(tab) is none
  tab.click(role(:tab, "Forecast"))
  tab.type("Worst case", "20")
  expect findings(tab) == ["£3,500 to £4,800 suits both sides."] and button(tab) == "Go to £4,800"
  tab.click("Undo")
  expect findings(tab) == apart
}

test "a side may have no stretch of its own, and one with no lines is suited by any trade" {
  tab = open_certain()
  set_line(tab, :company_loss, "599.99")
  expect findings(tab)[1..] == ["None suits the company.", "£0 to £2,600 suits the venue."]
}

test "a slider with one notch has a stretch of one guarantee" {
  tab = open_deal([guarantee(0), percentage(0)])
  set_line(tab, :company_loss, "0")
  expect findings(tab) == ["£0 suits both sides."] and tab.count(css(".marks span")) == 1
}

type Change = seats | cost | forecast | term | keep | other_tab

fn make(tab: BrowserTab, change: Change) {
  match change {
    :seats => {
      tab.click(role(:tab, "House"))
      enter(tab, "Seats", "49")
    }
    :cost => {
      tab.click(role(:tab, "Costs"))
      enter(tab, "Digs", "4000")
    }
    :forecast => {
      tab.click(role(:tab, "Forecast"))
      tab.type("Worst case", "45")
    }
    :term => {
      tab.click(role(:tab, "Terms"))
      enter(tab, "First percentage", "30")
    }
    :keep => tab.click("Keep it")
    :other_tab => {
      var theirs = saved_plan(tab)
      theirs.set_seats(49)
      tab.store(:local, "plan", json.encode(theirs))
    }
  }
}

test "an answer goes as soon as its figures change, and the next is what a fresh page finds" {
  set_time_limit(2m)
  tab = open_certain()
  set_line(tab, :company_loss, "1000")
  tab.type(trade_slider, "1000")
  expect findings(tab) == ["£0 to £2,600 suits both sides."]
  make(tab, each(Change.all))
  expect tab.texts(css(".findings p")) == [looking] and tab.count(css(".marks span")) == 0
  expect findings(tab) != [looking] and findings(tab) == findings(open_tab("/"))
}

test "a search that's overtaken, however far it has got, never shows its answer" {
  set_time_limit(2m)
  tab = open_certain()
  set_line(tab, :company_loss, "1000")
  tab.click(role(:tab, "Forecast"))
  tab.type("Best case", "51")
  wait(each(50ms, 105ms))
  tab.type("Best case", "50")
  right: List<Text> = ["£0 to £2,600 suits both sides."]
  always(
    () => tab.texts(css(".findings p")).all(it => it == looking or it == right[0]),
    () => wait(1s),
  )
  expect findings(tab) == right
}

test "over the limit the lines can be edited, and the stretch comes back with the figures" {
  set_time_limit(2m)
  tab = open_with_lines()
  tab.click(role(:tab, "House"))
  enter(tab, "Seats", "5,000")
  for amount in ["1", "5,000"] {
    set_line(tab, :venue_loss, amount)
    expect saved_plan(tab).red_lines.venue.most_loss == if amount == "1" { 1 } else { 5000 }
    expect findings(tab) == [] and tab.count(css(".comparison")) == 0
    expect tab.texts(css(".overview")) == [
      "This run has 120,000 tickets, and figures are only worked out for runs of up to 100,000.",
    ]
  }

  tab.click(role(:tab, "House"))
  enter(tab, "Seats", "120")
  expect findings(tab) == ["£3,700 to £4,750 suits both sides."]

  // A deal that can't be traded has its risk and its crossed lines, but no stretches.
  tab.click(role(:tab, "Flat hire"))
  expect findings(tab) == [] and tab.count(css(".marks span")) == 0
  expect tab.texts(css(".risk-figures dd")) == ["41%", "−£13,446.84", "0%", "£500.00"]
  expect tab.is_visible(
    "As it stands, this deal crosses the company’s line on its worst loss (£9,000)."
  )
}

test "a long slider says what step was used, and leaves out the trades that are refused" {
  set_time_limit(2m)
  run = Run {
    seats: 200,
    prices: [Price { name: "All shows", shows: 20, ticket: 10 }],
    costs: [Cost { id: 0, name: "Digs", side: :company, amount: 5000 }],
  }

  var plan = plan_for(run, [guarantee(14_050), percentage(50)])
  plan.forecast = Forecast { worst: 10, likeliest: 30, best: 60 }
  tab = open_plan(plan)
  set_line(tab, :company_loss, "13,050")
  expect findings(tab) == ["£10,900 to £12,000 suits both sides."]
  expect tab.texts(css(".findings small"))
    == ["Tried in steps of £100, and at the slider’s end. The notches between those may differ."]
  set_line(tab, :company_loss, "15,050")
  expect findings(tab) == ["£10,900 to £14,050 suits both sides."]
  tab.type(trade_slider, "10800")
  expect tab.has_text(css(".verdict"), "can’t go down to £10,800")
}

test "pressing the slider above either end of a mark goes to that end of its stretch" {
  set_time_limit(2m)
  (tab, is_phone) = (open_blank_tab(), each(true, false))
  if is_phone {
    tab.add_touch_screen()
    tab.resize(390, 1200)
  }

  tab.visit("/")
  set_line(tab, :venue_chance, "50")
  wait(1s)
  var reached = List<Text>()
  for mark in tab.bounding_boxes(css(".marks span")) {
    // A mark is a pixel wider at each end, so that one of a single notch can be seen.
    for x in [mark.x + 1.0, mark.x + mark.width - 1.0] {
      track = tab.bounding_box(trade_slider)
      tab.point_at(trade_slider, x - track.x, track.height / 2.0)
      tab.pointer_down()
      tab.pointer_up()
      reached.push(tab.value(trade_slider))
      tab.click("Put it back")
    }
  }

  expect reached == ["0", "5550", "7500", "7750"]
}

test "a button makes an ordinary move to the nearest guarantee that suits" {
  set_time_limit(2m)
  tab = open_with_lines()
  stretch = findings(tab)
  tab.click(role(:tab, "Terms"))
  tab.click("Go to £4,750")
  nearest = "4.8% fee, £4,750 at 45.13% then 35.13%"
  expect terms_shown(tab) == nearest and tab.value("Step 1 threshold") == "20,000"
  expect tab.is_focused(trade_slider)
    and tab.has_text(css(".verdict"), "£8,834.44, against £8,833.44")
  expect tab.is_visible("As it stands, this deal crosses no red line.") and button(tab) is none
  expect findings(tab) == stretch
  ending = each("Put it back", "Undo", "Keep it", "Save as a new deal")
  tab.click(ending)
  is_back = ending == "Put it back" or ending == "Undo"
  expect terms_shown(tab) == if is_back { first_offer } else { nearest }
  expect (button(tab) == "Go to £4,750") == is_back and not tab.is_visible("Put it back")
  expect deal_names(tab).has("£4,750 guarantee") == (ending == "Save as a new deal")
}

test "it goes up if that's nearer, and to the lower of two as near" {
  set_time_limit(2m)
  tab = open_tab("/")
  set_line(tab, :venue_chance, "50")
  wait(1s)
  tab.click("Go to £7,500")
  expect tab.texts(css(".risk-figures .venue dt + dd"))[0] == "7%"
  enter(tab, "Guarantee to trade", "6,525")
  tab.click("Go to £5,550")
  expect tab.value(trade_slider) == "5550"
}

test "it waits for the search, and can mend a trade that's out of date where it stands" {
  // With 62 seats, half a house takes £6,200. The old 40% leaves the company £3,120, and a fair
  // trade £3,360, against costs of £3,200.
  tab = open_certain()
  tab.type(trade_slider, "1000")
  set_line(tab, :company_loss, "0")
  tab.click(role(:tab, "House"))
  enter(tab, "Seats", "62")
  tab.click(role(:tab, "Costs"))
  enter(tab, "Posters", "600")
  expect button(tab) is none
  wait(1s)
  tab.click("Go to £1,000")
  expect tab.is_visible("As it stands, this deal crosses no red line.")
}

test "it all fits a small phone, and the slider keeps still as the answer comes" {
  set_time_limit(2m)
  tab = open_tab("/")
  tab.resize(340, 700)
  before = tab.bounding_box(trade_slider).y - tab.bounding_box(css(".trade")).y
  set_most_losses(tab, "9000", "5000")
  wait(1s)
  tab.type(trade_slider, "6000")
  expect button(tab) == "Go to £4,750"
  expect tab.bounding_box(trade_slider).y - tab.bounding_box(css(".trade")).y == before
  for part in ["html", ".trade", ".comparison", ".editor [role=tablist]"] {
    expect not tab.overflows_horizontally(css(part))
  }
}
