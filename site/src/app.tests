import json
import test_tabs { css, open_blank_tab, open_tab, role }
import ./page_helpers { deal_names, enter, offer, shares, small_plan, trade_slider }

with test_tabs

test "a first visit opens on a sample negotiation" {
  tab = open_tab("/")
  expect tab.is_visible("The Last Tram to Leith (a sample) · 120 seats · 24 shows")
  expect deal_names(tab) == ["Venue’s offer", "Company’s counter", "Flat hire"]
}

test "a change can be undone and redone, and outlasts a reload" {
  tab = open_tab("/")
  tab.click("House")
  enter(tab, "Show", "Hamlet")
  enter(tab, "Seats", "60")
  tab.click("Undo")
  expect tab.is_visible("Hamlet · 120 seats · 24 shows")
  tab.press("ctrl+z")
  expect tab.is_disabled("Undo")
  tab.click("Redo")
  tab.press("ctrl+shift+z")
  tab.reload()
  expect tab.is_visible("Hamlet · 60 seats · 24 shows")
}

test "two tabs keep each other's changes, even with a field half typed" {
  (first, second) = (open_tab("/"), open_tab("/"))
  for tab in [first, second] { tab.click("House") }
  first.type(css(".house .name-field"), "Hamlet")
  enter(second, "Seats", "60")
  first.press("enter")
  for tab in [first, second] { expect tab.is_visible("Hamlet · 60 seats · 24 shows") }
  expect second.is_disabled("Undo")
}

test "a saved plan that can't be read is reported" {
  tab = open_tab("/")
  tab.store(:local, "plan", `{"run": 1}`)
  tab.reload()
  expect tab.is_visible("What this browser had saved couldn’t be read, so this is the sample.")
}

test "so is one whose trade has no deal, or began from a recovery of no cost" {
  (trades, is_sound) = each(
    (`[[0,[{"id":0,"clause":{"recovery":{"cost":1}}}]]]`, true),
    (`[[0,[{"id":0,"clause":{"recovery":{"cost":9}}}]]]`, false),
    (`[[2,[]]]`, false),
  )
  tab = open_blank_tab()
  tab.store(
    :local,
    "plan",
    json.encode(small_plan(offer())).replace(`"trades":[]`, `"trades":` + trades),
  )
  tab.visit("/")
  expect tab.is_visible("Put it back") == is_sound
  expect tab.has_text(css("main"), "couldn’t be read") != is_sound
}

test "starting over asks first, unless there's only the sample to lose" {
  tab = open_tab("/")
  for step in ["Start over", "With a blank run"] { tab.click(step) }
  enter(tab, "The deal’s name", "Mine")
  for step in ["Start over", "With the sample", "Cancel"] { tab.click(step) }
  expect deal_names(tab) == ["Mine"]
  for step in ["Start over", "With the sample", "Replace them"] { tab.click(step) }
  expect deal_names(tab).size == 3
}

test "a blank run has one deal, which leaves the company everything" {
  tab = open_tab("/")
  for step in ["Start over", "With a blank run"] { tab.click(step) }
  expect tab.is_visible("Untitled show · 100 seats · 23 shows")
  expect deal_names(tab) == ["First offer"]
    and tab.is_visible("First offer · 1,035 tickets · 45% full")
  expect shares(tab) == ["£12,420.00", "£0.00", "£0.00", "£12,420.00"]
  expect tab.texts(css(".stub strong")) == ["From the start", "From the start", "Never"]
  tab.click("Add a term")
  expect tab.is_disabled(role(:menuitem, "Recover a cost (add one under Costs first)"))
}

test "every part fits a small phone" {
  tab = open_tab("/")
  tab.resize(340, 700)
  tab.type(trade_slider, "3000")
  for part in ["Terms", "House", "Costs", "Forecast", "Red lines"] {
    tab.click(role(:tab, part))
    expect not tab.overflows_horizontally(css("html"))
    expect not tab.overflows_horizontally(css(".editor"))
  }
}

test "the page goes on working if the browser won't save" {
  tab = open_tab("/")
  tab.set_storage_full(true)
  tab.click("New deal")
  enter(tab, "The deal’s name", "Mine")
  expect deal_names(tab)[3..] == ["Mine"]
  expect tab.has_text(role(:alert), "couldn't be saved")
}
