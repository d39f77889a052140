import test_tabs { css }
import ../page_helpers { offer, open_deal }
import ../rules/fixtures { guarantee }

with test_tabs

test "the stubs say where the chosen deal turns" {
  // A ticket leaves £9.50. The company needs £5,500 of that, the venue £5,500, and the guarantee
  // £1,800.
  tab = open_deal(offer())
  expect tab.texts(css(".stub strong")) == ["At 58% full", "At 58% full", "Below 19% full"]
  expect tab.texts(css(".stub p"))
    == ["579 tickets, or 29 a show", "579 tickets, or 29 a show", "Under 190 tickets · 0% chance"]
  tab.click(css("[role=tab]", text: "Halves"))
  expect tab.texts(css(".stub strong")) == ["At 60% full", "At 50% full", "Never"]
}

test "a deal that no audience can save says so" {
  tab = open_deal([guarantee(10_250)])
  expect tab.texts(css(".stub strong")) == ["Out of reach", "From the start", "Even at a sellout"]
  expect tab.texts(css(".stub p"))
    == ["A sellout leaves it £3,250 short", "Even if nobody comes", "It would still owe £250"]
}
