import test_tabs { role }
import ../page_helpers { deal_names, enter, offer, open_deal, shares }

with test_tabs

test "a copy is changed apart from its original" {
  tab = open_deal(offer())
  tab.click("Copy this deal")
  expect deal_names(tab) == ["Offer", "Halves", "Offer 2"]
  enter(tab, "The deal’s name", "Final offer")
  enter(tab, "Guaranteed minimum", "2500")
  tab.reload()
  expect tab.value("Guaranteed minimum") == "1,800"
  tab.click(role(:tab, "Final offer"))
  expect tab.value("Guaranteed minimum") == "2,500"
}

test "a figure that's left half entered goes to its own deal, and not the next one chosen" {
  tab = open_deal(offer())
  tab.type("First percentage", "45")
  tab.click(role(:tab, "Halves"))
  expect tab.value("First percentage") == "50"
  tab.click(role(:tab, "Offer"))
  expect tab.value("First percentage") == "45"
}

test "there's room for six deals" {
  tab = open_deal(offer())
  for _ in 0..4 { tab.click("New deal") }
  expect shares(tab) == ["£5,000.00", "£0.00", "£0.00", "£5,000.00"]
  expect tab.is_visible("6 of 6 deals") and tab.is_disabled("Copy this deal")
}

test "a double click deletes one deal, the last can't go, and Undo brings one back" {
  tab = open_deal(offer())
  tab.click("New deal")
  tab.double_click("Delete this deal")
  expect deal_names(tab) == ["Offer", "Halves"]
  tab.click("Delete this deal")
  expect deal_names(tab) == ["Halves"] and tab.is_disabled("Delete this deal")
  tab.click("Undo")
  expect deal_names(tab) == ["Offer", "Halves"]
}
