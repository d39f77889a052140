// Long sessions of edits to the terms and the costs, compared with a plain list of the terms'
// names. `run_random_steps` spreads itself over the whole page, and seldom strings these together.
import random
import test_tabs { BrowserTab, css, role }
import ./audit { audience_slider, expect_sound }
import ./page_helpers { enter, offer, open_deal, saved_plan }
import ./rules/run { Cost, Side }

with test_tabs

type Edit = move_term | remove_term | recover_cost | add_cost | remove_cost | trade

// Without their numbers.
fn term_names(tab: BrowserTab) -> List<Text> {
  tab.texts(css(".term h3")).map(title => Text(title.cut(' ').1 else ""))
}

fn move_down(tab: BrowserTab, edit names: List<Text>, at: Int) {
  if at == names.size - 1 { return }
  tab.press_in("Move {names[at]}", "space")
  for key in ["down", "space"] { tab.press(key) }
  names.swap(at, at + 1)
}

fn remove_term(tab: BrowserTab, edit names: List<Text>, at: Int) {
  tab.click("Remove {names[at]}")
  names.remove(at)
}

// A new recovery goes just above the percentage, or else last.
fn recover(tab: BrowserTab, edit names: List<Text>, cost: Cost) {
  name = "Recover {cost.name}"
  if names.has(name) { return }
  tab.click("Add a term")
  tab.click(role(:menuitem, "Recover a {cost.side.name} cost"))
  tab.click(role(:menuitem, cost.name))
  names.insert(names.find("Venue’s percentage") else names.size, name)
}

fn add_cost(tab: BrowserTab, side: Side, pounds: Int) {
  tab.click("Costs")
  tab.click("Add a {side.name} cost")
  added = saved_plan(tab).run.costs.last() else panic("a cost was added")
  enter(tab, added.name, "{pounds}")
  tab.click("Terms")
}

fn remove_cost(tab: BrowserTab, edit names: List<Text>, cost: Cost) {
  tab.click("Costs")
  tab.click("Remove {cost.name}")
  tab.click("Terms")
  names.retain(name => name != "Recover {cost.name}")
}

test "after each edit, the terms are those that were asked for, and the settlement is sound" {
  set_time_limit(5m)
  var dice = random.new(each(0..6))
  tab = open_deal(offer())
  var names = term_names(tab)
  for _ in 0..20 {
    costs = saved_plan(tab).run.costs
    match Edit.all[dice.below(Edit.all.size)] {
      :move_term if names.size > 0 => move_down(tab, edit names, dice.below(names.size))
      :remove_term if names.size > 3 => remove_term(tab, edit names, dice.below(names.size))
      :recover_cost if costs.size > 0 => recover(tab, edit names, costs[dice.below(costs.size)])
      :remove_cost if costs.size > 0 => remove_cost(tab, edit names, costs[dice.below(costs.size)])
      :trade if tab.count(css(".seesaw")) > 0 =>
        enter(tab, "Guarantee to trade", "{dice.below(3000)}")
      else => add_cost(tab, Side.all[dice.below(2)], dice.below(900))
    }

    expect term_names(tab) == names
    tab.type(audience_slider(), "{dice.below(600)}")
    plan = saved_plan(tab)
    expect_sound(tab, plan.deals[0].terms, plan.run)
  }
}
