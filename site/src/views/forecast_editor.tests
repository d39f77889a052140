import test_tabs { css, role }
import ../page_helpers { offer, open_deal }

with test_tabs

test "the forecast sets the expected incomes and the chance of a debt" {
  tab = open_deal(offer())
  tab.click(role(:tab, "Forecast"))
  tab.type("Best case", "19")
  tab.type("Likeliest", "18")
  expect tab.texts(css(".case"))
    == ["18% full · 180 tickets", "18% full · 180 tickets", "19% full · 190 tickets"]

  // Two times in three the company owes £90. Otherwise the technician gets £5.
  expect tab.has_text(css(".summary"), "the venue can expect £1,802 and the company −£60,")
  expect tab.is_visible("Under 190 tickets · 67% chance")
}

test "one slider's moves are undone together, and another's apart" {
  tab = open_deal(offer())
  tab.click(role(:tab, "Forecast"))
  for fullness in [40, 30, 20] { tab.type("Worst case", "{fullness}") }
  for fullness in [60, 70] { tab.type("Best case", "{fullness}") }
  tab.click("Undo")
  expect tab.value("Best case") == "50" and tab.value("Worst case") == "20"
  tab.type("Best case", "90")
  tab.click("Undo")
  expect tab.value("Best case") == "50" and tab.value("Worst case") == "20"
  tab.click("Undo")
  expect tab.value("Worst case") == "50" and tab.is_disabled("Undo")
}
