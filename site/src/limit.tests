// Runs that are too large to work out, and those that only just aren't.
import test_tabs { BrowserTab, css, open_tab, role }
import ./link { link_to, plan_in }
import ./page_helpers { enter, open_plan, plan_for, shares }
import ./rules/fixtures { commission }
import ./rules/plan { Plan }
import ./rules/run { Price, Run }

with test_tabs

// The fee leaves both sides on their turning points at every audience, so each has to be tried.
fn all_in_fees(seats: Int, prices: Int) -> Plan {
  price = Price { name: "All shows", shows: 200, ticket: 10 }
  plan_for(Run { seats, prices: List.filled(prices, price) }, [commission(100)])
}

const figures = [".headlines", ".trade", ".charts", ".statement", ".comparison"]

fn expect_only_the_sentence(tab: BrowserTab, tickets: Str) {
  expect tab.texts(css(".overview")) == [
    "This run has {tickets} tickets, and figures are only worked out for runs of up to 100,000.",
  ]
  for part in figures { expect tab.count(css(part)) == 0 }
}

test "figures are given for 100,000 tickets, go with one more seat, and come back" {
  set_time_limit(2m)
  tab = open_plan(all_in_fees(500, 1))
  tab.click("House")
  enter(tab, "Tickets sold", "60,000")
  for _ in 0..2 {
    for part in figures { expect tab.count(css(part)) == 1 }
    expect tab.texts(css(".stub.debt strong")) == ["Never"]
    expect shares(tab) == ["£600,000.00", "£600,000.00", "£0.00", "£0.00"]
    enter(tab, "Seats", "501")
    expect_only_the_sentence(tab, "100,200")
    enter(tab, "Seats", "500")
  }
}

test "a link to 24 million tickets opens, and its run can be edited, saved and sent" {
  tab = open_tab(link_to(all_in_fees(10_000, 12), "/"))
  expect_only_the_sentence(tab, "24,000,000")
  tab.reload()
  expect_only_the_sentence(tab, "24,000,000")

  tab.click("House")
  for at in 1..=12 { expect tab.value("Name of price {at}") == "All shows" }
  enter(tab, "Seats", "9,000")
  tab.reload()
  tab.click("Copy link")
  copied = tab.copied() else panic("a link was copied")
  expect plan_in(copied.cut('#').1 else "") == all_in_fees(9000, 12)
}

test "the forecast gives no expected income beyond the limit" {
  seats = each(500, 501)
  tab = open_plan(all_in_fees(seats, 1))
  tab.click(role(:tab, "Forecast"))
  tab.type("Best case", "80")
  expect tab.value("Best case") == "80"
  expect tab.has_text(css(".editor"), "the venue can expect") == (seats == 500)
}
