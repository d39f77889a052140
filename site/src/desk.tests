// A tab that was frozen, or has come Back, may not have heard what another one saved.
import json
import test_tabs { BrowserTab, css, open_tab, role }
import ./link { link_to }
import ./page_helpers { deal_names, enter, offer, open_deal, set_line, small_plan }

with test_tabs

fn save_unheard(tab: BrowserTab, plan: Plan) {
  tab.store(:local, "plan", json.encode(plan), is_heard: false)
}

test "an edit to a deal doesn't erase the name that another tab gave it" {
  tab = open_deal(offer())
  var theirs = small_plan(offer())
  theirs.replace_deal(Deal { ..theirs.deals[0], name: "Theirs" })
  save_unheard(tab, theirs)
  enter(tab, "First percentage", "33")
  expect deal_names(tab) == ["Theirs", "Halves"]
}

type Act =
  | term
  | trade
  | price
  | discount
  | cost
  | forecast
  | red_line
  | new_deal
  | delete_deal
  | undo
  | redo

fn act(tab: BrowserTab, kind: Act) {
  match kind {
    :term => enter(tab, "First percentage", "33")
    :trade => enter(tab, "Guarantee to trade", "500")
    :price | :discount => {
      tab.click(role(:tab, "House"))
      tab.click(if kind == :price { "Remove Weekends" } else { "Remove Concessions" })
    }
    :cost => {
      tab.click(role(:tab, "Costs"))
      tab.click("Remove Technician")
    }
    :forecast => {
      tab.click(role(:tab, "Forecast"))
      tab.type("Best case", "80")
    }
    :red_line => set_line(tab, :venue_loss, "5000")
    :new_deal => tab.click("New deal")
    :delete_deal => tab.click("Delete this deal")
    :undo => tab.click("Undo")
    :redo => tab.click("Redo")
  }
}

fn expect_caught_up(tab: BrowserTab, theirs: Plan) {
  expect tab.stored(:local, "plan") == json.encode(theirs)
  expect deal_names(tab) == ["Offer", "Halves"]
  expect tab.has_text(css("body"), "changed in another tab")
}

test "whatever is done to an old view of the plan, the newest is kept and shown" {
  // This leaves something to undo, and something to redo.
  tab = open_tab("/")
  for step in ["Add a step", "Add a step", "Undo"] { tab.click(step) }

  theirs = small_plan(offer())
  save_unheard(tab, theirs)
  act(tab, each(Act.all))
  expect_caught_up(tab, theirs)

  // Nor does the page carry on as if the change had been made.
  expect tab.has_text(css(".statement hgroup"), "Offer ·")
  for word in ["Deleted", "Removed", "Put it back"] { expect not tab.has_text(css("body"), word) }

  tab.click("New deal")
  expect deal_names(tab) == ["Offer", "Halves", "Untitled deal"]
}

test "nor is a trade ended on an old view of the plan" {
  tab = open_tab("/")
  enter(tab, "Guarantee to trade", "3000")
  theirs = small_plan(offer())
  save_unheard(tab, theirs)
  tab.click(each("Put it back", "Keep it", "Save as a new deal"))
  expect_caught_up(tab, theirs)
}

test "a tab that thinks it has only the sample doesn't replace real work unasked" {
  tab = open_tab("/")
  theirs = small_plan(offer())
  save_unheard(tab, theirs)
  is_link = each(true, false)
  if is_link {
    tab.visit(link_to(small_plan([]), "/"))
  } else {
    for step in ["Start over", "With a blank run"] { tab.click(step) }
  }

  expect tab.stored(:local, "plan") == json.encode(theirs)
  expect tab.is_visible("Keep mine") == is_link
}

test "a save that failed isn't taken for another tab's" {
  tab = open_deal(offer())
  tab.set_storage_full(true)
  for step in ["New deal", "New deal", "Undo"] { tab.click(step) }
  expect deal_names(tab) == ["Offer", "Halves", "Untitled deal"]
}
