import test_tabs { css, open_tab }

with test_tabs

test "a first visit opens on a sample negotiation" {
  tab = open_tab("/")
  expect tab.is_visible("The Last Tram to Leith · 120 seats · 24 shows")
  expect tab.texts(css(".deal-bar [role=tab]"))
    == ["Venue’s offer", "Company’s counter", "Flat hire"]
}
