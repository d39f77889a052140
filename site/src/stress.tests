// The page at its limits, and under random use.
import test_tabs { BrowserTab, css, open_tab }
import ./page_helpers { enter, offer, open_plan, plan_for, shares }
import ./rules/fixtures { largest_run }
import ./rules/money { Pounds }
import ./rules/plan { Plan }
import ./rules/run { Price, Run }

with test_tabs

fn read_money(text: Str) -> Pounds {
  Pounds.read(text.replace("£", "").replace(",", "").replace("−", "-")) else panic("that's money")
}

fn expect_sound(tab: BrowserTab) {
  figures = shares(tab).map(text => read_money(text))
  [takings, fees, venue, company] = figures else panic("there are four figures")
  expect fees + venue + company == takings
  expect tab.count(css(".debt-notice")) == if company < 0 { 1 } else { 0 }
  expect tab.count(css("polyline.chosen")) == 2
}

test "the largest run is settled to the penny" {
  // It has no costs to recover, so the venue gets 40% of 95%.
  tab = open_plan(plan_for(largest_run(), offer()))
  enter(tab, "Tickets sold", "23,999,999")
  expect shares(tab)[..3] == ["£23,999,999,000.00", "£1,199,999,950.00", "£9,119,999,620.00"]
  expect_sound(tab)
}

test "so is one free seat" {
  run = Run { seats: 1, prices: [Price { name: "Free", shows: 1, ticket: 0 }] }
  tab = open_plan(plan_for(run, offer()))
  expect shares(tab) == ["£0.00", "£0.00", "£1,800.00", "−£1,800.00"]
  expect_sound(tab)
}

test "any plan that a link could hold is shown, and adds up" (plan: Plan) {
  set_time_limit(5m)
  expect_sound(open_plan(plan))
}

test "the page adds up after random use" {
  set_time_limit(2m)
  tab = open_tab("/")
  tab.run_random_steps(80)
  tab.reload()
  expect_sound(tab)
}
