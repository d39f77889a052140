// Plans that earlier versions saved or sent, oldest first.
import codec
import json
import test_tabs { BrowserTab, open_blank_tab, open_tab }
import ./page_helpers { deal_names, enter, lines_shown, offer, saved_plan, shares, small_plan }
import ./sample { sample_plan }

with test_tabs

// Tries it both as a saved plan and in a link.
fn open_old(plan: Str) -> BrowserTab {
  tab = open_blank_tab()
  is_saved = each(true, false)
  if is_saved { tab.store(:local, "plan", plan) }
  tab.visit(if is_saved { "/" } else { "/#plan={codec.base64_url(plan)}" })
  tab
}

// A plan as version 1 wrote it. Its deal recovers cost 0, and also cost 1, which the run doesn't
// have.
const plan_with_stray = `{"run":{"seats":50,"prices":[{"name":"All","shows":20,"ticket":10}],`
  + `"costs":[{"id":0,"name":"Technician","side":"venue","amount":500}]},`
  + `"forecast":{"worst":50,"likeliest":50,"best":50},`
  + `"deals":[{"id":0,"name":"Old","terms":[{"id":0,"clause":{"recovery":{"cost":1}}},`
  + `{"id":1,"clause":{"recovery":{"cost":0}}}]}]}`

test "an old plan, saved or sent, loses only its stray recovery, so a new cost isn't recovered" {
  tab = open_old(plan_with_stray)
  expect deal_names(tab) == ["Old"]
  tab.click("Costs")
  tab.click("Add a venue cost")
  enter(tab, "Cost 2", "300")
  expect tab.is_visible("1. Recover Technician")
  expect shares(tab) == ["£5,000.00", "£0.00", "£500.00", "£4,500.00"]
}

// `small_plan(offer())`, as it was written before trades were saved.
const plan_before_trades = `{"stet_version":2,"run":{"title":"","seats":50,`
  + `"prices":[{"name":"All shows","shows":20,"ticket":10.00}],"discounts":[],`
  + `"costs":[{"id":1,"name":"Technician","side":"venue","amount":500.00},`
  + `{"id":2,"name":"Rent","side":"venue","amount":2000.00},`
  + `{"id":3,"name":"Posters","side":"company","amount":400.00},`
  + `{"id":4,"name":"Digs","side":"company","amount":2600.00}]},`
  + `"forecast":{"worst":50,"likeliest":50,"best":50},"deals":[{"id":0,"name":"Offer","terms":[`
  + `{"id":0,"clause":{"fee":{"name":"Commission","charge":{"of_takings":5.00}}}},`
  + `{"id":1,"clause":{"guarantee":{"amount":1800.00,"is_on_top":false}}},`
  + `{"id":2,"clause":{"recovery":{"cost":1}}},`
  + `{"id":3,"clause":{"percentage":{"rate":40.00,"steps":[]}}}]},{"id":1,"name":"Halves",`
  + `"terms":[{"id":0,"clause":{"percentage":{"rate":50.00,"steps":[]}}}]}]}`

test "a plan that was saved or sent before trades were saved opens with nothing lost" {
  tab = open_old(plan_before_trades)
  expect shares(tab) == ["£5,000.00", "£250.00", "£2,300.00", "£2,450.00"]
  expect saved_plan(tab) == small_plan(offer())
}

test "a plan that was saved in mid-trade, before there were red lines, opens with none" {
  tab = open_tab("/")
  enter(tab, "Guarantee to trade", "3000")
  (before, _) = json.encode(saved_plan(tab)).cut_text(`,"red_lines":`)
  expect not before.contains("red_lines")
  tab.store(:local, "plan", before + "}")
  tab.reload()
  expect lines_shown(tab) == ["", "", "", ""]
  tab.click("Put it back")
  expect saved_plan(tab) == sample_plan
}
