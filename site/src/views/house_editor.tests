import test_tabs { BrowserTab, css, open_tab }
import ../page_helpers { clicks_until_disabled, enter, offer, open_deal }

with test_tabs

fn open_house() -> BrowserTab {
  tab = open_deal(offer())
  tab.click("House")
  tab
}

test "seats, prices and discounts set the takings" {
  tab = open_house()
  enter(tab, "Seats", "100")
  tab.click("Add a price")
  enter(tab, "Name of price 2", "Previews")
  enter(tab, "Previews shows", "4")
  enter(tab, "Previews full price", "£7.50")
  tab.click("Add a discount")
  enter(tab, "Discount 1 discount", "50")
  enter(tab, "Discount 1 share of tickets", "20%")
  expect tab.texts(css(".summary"))
    == ["A sellout is 2,400 tickets and takes £20,700. The average ticket brings in £8.63."]
  tab.click("Remove All shows")
  tab.click("Remove Discount 1")
  expect tab.has_text(css(".summary"), "is 400 tickets and takes £3,000.")
  expect tab.is_disabled("Remove Previews")
}

test "a field refuses what it can't take, and goes back to what it held" {
  tab = open_house()
  enter(tab, "Seats", each("0", "", "1.5", "10001"))
  expect tab.is_visible("Seats has to be a whole number from 1 to 10,000.")
  enter(tab, "All shows full price", "12,50")
  enter(tab, "Name of price 1", "  ")
  expect tab.value(css(".house .number-field input")) == "50"
  expect tab.value("All shows full price") == "10" and tab.value("Name of price 1") == "All shows"
  expect tab.is_disabled("Undo")
}

test "discounts can't cover more than every ticket" {
  tab = open_house()
  for _ in 0..2 { tab.click("Add a discount") }
  enter(tab, "Discount 1 share of tickets", "70")
  enter(tab, "Discount 2 share of tickets", "31")
  expect tab.is_visible("Together, the discounts can’t cover more than 100% of the tickets.")
  expect tab.value("Discount 2 share of tickets") == "0"
}

test "the audience stays as full when the house shrinks" {
  tab = open_house()
  tab.type("Audience", "800")
  enter(tab, "Seats", "10")
  expect tab.is_visible("Offer · 160 tickets · 80% full")
  enter(tab, "Seats", "500")
  expect tab.value("Audience") == "8000"
}

test "a double click on Remove leaves the next price alone" {
  tab = open_tab("/")
  tab.click("House")
  tab.double_click("Remove Previews")
  expect tab.is_visible("The Last Tram to Leith (a sample) · 120 seats · 21 shows")
}

test "there's room for twelve prices and twelve discounts" {
  tab = open_tab("/")
  tab.click("House")
  expect clicks_until_disabled(tab, each("Add a price", "Add a discount")) == 9
}
