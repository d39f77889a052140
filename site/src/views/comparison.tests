import test_tabs { css, role }
import ../page_helpers { offer, open_deal }
import ../rules/fixtures { guarantee }

with test_tabs

test "each deal has its own row, which opens it" {
  tab = open_deal(offer())
  figures = tab.texts(css(".comparison .figure"))
  expect figures[..5] == ["From 19%", "From 58%", "From 58%", "−£550", "−£200"]
  expect figures[5..] == ["Always", "From 60%", "From 50%", "−£500", "£0"]
  tab.click("Open Halves")
  expect tab.is_visible("Halves · 500 tickets · 50% full")
}

test "a break-even that's out of reach sorts after the others" {
  tab = open_deal([guarantee(9000)])
  tab.click(role(:button, "Company breaks even"))
  expect tab.texts(css(".comparison button .deal-name")) == ["Halves", "Offer"]
  expect tab.texts(css(".comparison .figure"))[5..]
    == ["From 90%", "Out of reach", "Always", "−£7,000", "£6,500"]
}

test "a company that still owes at 19% full isn't told that it owes nothing from 19%" {
  tab = open_deal([guarantee(1940)])
  tab.type("Audience", "190")
  expect tab.texts(css(".debt-notice strong")) == ["The company owes £40.00."]
  expect tab.texts(css(".comparison .figure"))[0] == "From 20%"
  expect tab.texts(css(".stub.debt strong")) == ["Below 20% full"]
}
