// The page at its limits, and under random use.
import json
import test_tabs { BrowserTab, css, open_tab }
import ./audit { audience_slider, expect_sound }
import ./page_helpers { enter, offer, open_plan, plan_for, shares }
import ./rules/deal { Deal }
import ./rules/fixtures { busy_terms, small_run }
import ./rules/forecast { Forecast }
import ./rules/plan { Plan }
import ./rules/red_lines { Limits, RedLines }
import ./rules/run { Price, Run }

with test_tabs

// Checks each deal at the audience that's showing, and then from an empty house to a sellout.
fn expect_all_sound(tab: BrowserTab, plan: Plan) {
  for at, deal in plan.deals {
    tab.click(css(".deal-bar [role=tab]:nth-child({at + 1})"))
    expect_sound(tab, deal.terms, plan.run)
    for fullness in [0, 15, 100] {
      tab.type(audience_slider(), "{plan.run.sellout().tickets_at(fullness)}")
      expect_sound(tab, deal.terms, plan.run)
    }
  }
}

// A run over the limit has no settlement, so this takes seats out until it has.
fn shrink_to_fit(tab: BrowserTab, edit plan: Plan) {
  most_seats = 100_000 / plan.run.shows()
  if plan.run.seats <= most_seats { return }
  expect tab.count(css(".statement")) == 0
  tab.click(css(".editor [role=tab]", text: "House"))
  tab.type(css(".house .number-field input"), "{most_seats}")
  tab.press("enter")
  tab.click(css(".editor [role=tab]", text: "Terms"))
  plan.set_seats(most_seats)
}

test "the largest run that has figures is settled to the penny" {
  // It has no costs to recover, so the venue gets 40% of 95%.
  run = Run { seats: 500, prices: [Price { name: "", shows: 200, ticket: 1000 }] }
  plan = plan_for(run, offer())
  tab = open_plan(plan)
  enter(tab, "Tickets sold", "99,999")
  expect shares(tab)[..3] == ["£99,999,000.00", "£4,999,950.00", "£37,999,620.00"]
  expect_all_sound(tab, plan)
}

test "so is one free seat" {
  run = Run { seats: 1, prices: [Price { name: "Free", shows: 1, ticket: 0 }] }
  plan = plan_for(run, offer())
  tab = open_plan(plan)
  expect shares(tab) == ["£0.00", "£0.00", "£1,800.00", "−£1,800.00"]
  expect_all_sound(tab, plan)
}

test "any plan that a link could hold is shown, and adds up" (sent: Plan) {
  set_time_limit(5m)
  var plan = copy sent
  tab = open_plan(plan)
  shrink_to_fit(tab, edit plan)
  shown = plan.deals.first_where(deal => deal.id == 0) else plan.deals[0]
  expect_sound(tab, shown.terms, plan.run)
}

// A generated Plan seldom has more than two terms in a deal.
test "so is a deal with every kind of term, in any order" {
  set_time_limit(5m)
  deal = Deal { id: 0, name: "Busy", terms: busy_terms(each(0..32)) }
  var plan = Plan(small_run(), Forecast { worst: 10, likeliest: 45, best: 90 }, [deal])
  plan.set_red_lines(RedLines {
    company: Limits { most_loss: 3500 },
    venue: Limits { most_loss: 500 },
  })

  expect_all_sound(open_plan(plan), plan)
}

test "the page adds up after random use" {
  set_time_limit(2m)
  tab = open_tab("/")
  tab.run_random_steps(80)
  tab.reload()
  saved = tab.stored(:local, "plan") else panic("some step changed the plan")
  var plan = json.decode<Plan>(saved)
  shrink_to_fit(tab, edit plan)
  expect_all_sound(tab, plan)
}
