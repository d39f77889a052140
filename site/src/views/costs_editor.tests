import json
import test_tabs { css, open_tab }
import ../page_helpers { clicks_until_disabled, enter, offer, open_deal, shares, small_plan }
import ../rules/fixtures { technician }

with test_tabs

test "a new cost moves only its own side's break-even" {
  tab = open_deal(offer())
  tab.click("Costs")
  tab.click("Add a company cost")
  enter(tab, "Name of Cost 1", "Van")
  enter(tab, "Van", "1,260")
  expect tab.texts(css(".total")) == ["£4,260", "£2,500"]
  expect tab.texts(css(".stub strong")) == ["At 80% full", "At 58% full", "Below 19% full"]
}

test "a recovery follows its cost, and goes when that's removed" {
  tab = open_deal(offer())
  tab.click("Costs")
  enter(tab, "Technician", "700")
  expect shares(tab) == ["£5,000.00", "£250.00", "£2,500.00", "£2,250.00"]
  expect tab.has_text(css(".statement"), "Recover")
  tab.click("Remove Technician")
  expect tab.is_visible("Removed Technician, and its recovery from 1 deal.")
  expect not tab.has_text(css(".statement"), "Recover")
  tab.click("Undo")
  expect tab.is_visible("3. Recover Technician")
}

test "a deal doesn't bring back the recovery of a cost that another tab has just removed" {
  tab = open_deal(offer())
  var theirs = small_plan(offer())
  theirs.remove_cost(technician)
  tab.store(:local, "plan", json.encode(theirs), is_heard: false)
  tab.click(each("Remove Commission", "Copy this deal"))
  expect not tab.has_text(css(".statement"), "Recover")
}

test "there's room for sixty costs, between the two sides" {
  set_time_limit(2m)
  tab = open_tab("/")
  tab.click("Costs")
  expect clicks_until_disabled(tab, "Add a venue cost") == 53
  expect tab.is_disabled("Add a company cost")
}
