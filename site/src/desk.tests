// A tab that was frozen, or has come Back, may not have heard what another one saved.
import json
import test_tabs { BrowserTab }
import ./page_helpers { deal_names, enter, offer, open_deal, small_plan }

with test_tabs

fn save_unheard(tab: BrowserTab, plan: Plan) {
  tab.store(:local, "plan", json.encode(plan), is_heard: false)
}

test "an edit to a deal doesn't erase the name that another tab gave it" {
  tab = open_deal(offer())
  var theirs = small_plan(offer())
  theirs.replace_deal(Deal { ..theirs.deals[0], name: "Theirs" })
  save_unheard(tab, theirs)
  enter(tab, "First percentage", "33")
  expect deal_names(tab) == ["Theirs", "Halves"]
}
