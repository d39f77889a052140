// What's on paper, and that none of it gives a red line away. test/printout.py checks the sheets.
import test_tabs { BoundingBox, BrowserTab, css, open_tab, wait }
import ./page_helpers { enter, set_most_losses, shares, trade_slider }

with test_tabs

test "a printed settlement has its shares, every row and the debt" {
  tab = open_tab("/")
  enter(tab, "Tickets sold", "300")
  rows = tab.texts(css(".statement tbody tr"))
  tab.set_printing(true)
  expect not tab.is_visible("Print")
  expect shares(tab) == ["£3,559.56", "£170.86", "£7,000.00", "−£3,611.30"]
  expect tab.texts(css(".statement tbody tr")) == rows
  expect tab.texts(css(".statement .amount"))
    == ["£3,559.56", "£170.86", "£7,000.00", "£0.00", "£0.00", "−£3,611.30"]
  expect tab.is_visible("The company owes £3,611.30.")
}

// All the words on the paper, and where its parts fall.
fn printout(tab: BrowserTab) -> (Text, List<BoundingBox>) {
  // A curve's box is rounded by how far the page has scrolled, so each is measured from the top.
  tab.focus("Copy link")
  tab.set_printing(true)
  top = tab.bounding_box(css("body")).y
  parts = css("body, .panel, th, .tick, polyline, .dot, .even, .cursor b")
  boxes = tab.bounding_boxes(parts).map(box => BoundingBox { ..box, y: box.y - top })
  words = tab.screen()
  tab.set_printing(false)
  (words, boxes)
}

test "what's printed has each side's risk, and is the same with red lines as without" {
  set_time_limit(2m)
  tab = open_tab("/")
  before = printout(tab)
  expect before.0.contains("−£11,246.84")
  set_most_losses(tab, "9000", "5000")
  wait(1s)
  expect tab.texts(css(".crossed-lines li")).size == 3 and tab.count(css(".marks span")) == 1
  expect printout(tab) == before
}

test "nor does a printed settlement say that a side loses more than it can afford" {
  set_time_limit(2m)
  tab = open_tab("/")
  tab.type("Audience", "300")
  before = printout(tab)
  set_most_losses(tab, "9000", "1000")
  expect tab.texts(css(".overrun"))
    == ["£700.00 more than it can afford", "£2,111.30 more than it can afford"]
  expect printout(tab) == before
}

test "nor does a printed chart show a line, by its words, its axis or where its labels go" {
  set_time_limit(2m)
  tab = open_tab("/")
  tab.type(trade_slider, "6000")
  tab.type("Audience", "700")
  before = printout(tab)
  for (company, venue) in [("9000", "12000"), ("40000", "20000.01")] {
    set_most_losses(tab, company, venue)
    expect tab.texts(css(".affords")).size == 2
    expect printout(tab) == before
  }
}
