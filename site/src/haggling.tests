// How long a trade lasts, and what it goes back to.
import random
import test_tabs { BrowserTab, css, open_tab, role }
import ./link { link_to }
import ./page_helpers {
  deal_names, enter, first_offer, open_certain, open_plan, open_traded, saved_plan, set_best_case,
  terms_shown, trade_slider, traded_offer,
}
import ./rules/deal { Term, scale_in }
import ./sample { sample_plan }

with test_tabs

fn expect_the_first_offer(tab: BrowserTab) {
  expect terms_shown(tab) == first_offer
  expect not tab.is_visible("Put it back")
}

test "a trade can be put back, or saved beside the deal that it began from" {
  tab = open_certain()
  tab.type(trade_slider, "0")
  tab.click("Put it back")
  expect terms_shown(tab) == "£2,000 at 20%"
  enter(tab, "Guarantee to trade", "1000")
  tab.click("Save as a new deal")
  expect deal_names(tab) == ["Offer", "Halves", "£1,000 guarantee"]
  expect terms_shown(tab) == "£1,000 at 40%"
  tab.click(role(:tab, "Offer"))
  expect terms_shown(tab) == "£2,000 at 20%"
}

test "a trade that's saved twice gets a name of its own each time, until there are six deals" {
  tab = open_tab("/")
  for _ in 0..2 {
    tab.type(trade_slider, "3000")
    tab.click("Save as a new deal")
    tab.click(role(:tab, "Venue’s offer"))
  }

  expect deal_names(tab)[3..] == ["£3,000 guarantee", "£3,000 guarantee 2"]
  tab.click("New deal")
  tab.click(role(:tab, "Venue’s offer"))
  tab.type(trade_slider, "3000")
  expect tab.is_disabled("Save as a new deal") and not tab.is_disabled("Keep it")
  tab.click("Put it back")
  expect_the_first_offer(tab)
}

test "a trade can be put back after a reload" {
  tab = open_traded()
  tab.reload()
  tab.click("Put it back")
  expect_the_first_offer(tab)
}

test "and after a change to the forecast" {
  tab = open_traded()
  set_best_case(tab, 80)
  tab.click("Put it back")
  expect_the_first_offer(tab)
}

test "and after a cost is removed, whose recovery doesn't come back or pass to a new cost" {
  tab = open_traded()
  for step in ["Costs", "Remove Technician", "Add a venue cost", "Terms", "Put it back"] {
    tab.click(step)
  }

  expect_the_first_offer(tab)
  expect tab.texts(css(".term h3"))
    == ["1. Box office commission", "2. Guarantee", "3. Venue’s percentage"]
}

test "after a change to the run, the next move works from the starting terms" {
  tab = open_certain()
  tab.type(trade_slider, "1000")
  tab.click("House")
  enter(tab, "Seats", "100")
  tab.type(trade_slider, "0")

  // That's £2,000 and 20% of £8,000, out of £10,000.
  expect tab.texts(css(".share strong")) == ["36%"]
}

test "a trade can still be put back after another deal has been traded" {
  tab = open_tab("/")
  tab.type(trade_slider, "3000")
  tab.click(role(:tab, "Company’s counter"))
  tab.type(trade_slider, "1000")
  tab.click(role(:tab, "Venue’s offer"))
  tab.click("Put it back")
  expect terms_shown(tab) == first_offer
}

test "however two deals' trades are interleaved, made or refused, each goes back to its own terms" {
  set_time_limit(2m)
  originals = [
    ("Venue’s offer", first_offer),
    ("Company’s counter", "4.8% fee, £3,000 at 45% then 60%"),
  ]
  var dice = random.new(each(0..3))
  tab = open_tab("/")

  // On this forecast, a low guarantee is refused.
  tab.click("Forecast")
  tab.type("Best case", "20")
  tab.click("Terms")
  for _ in 0..8 {
    tab.click(role(:tab, originals[dice.below(2)].0))
    enter(tab, "Guarantee to trade", "{dice.below(12_000)}")
  }

  for (name, original) in originals {
    tab.click(role(:tab, name))
    if tab.is_visible("Put it back") { tab.click("Put it back") }
    expect terms_shown(tab) == original
  }
}

test "a trade that's kept can't be put back, until that's undone" {
  tab = open_traded()
  tab.reload()
  tab.click("Keep it")
  expect terms_shown(tab) == traded_offer
  expect not tab.is_visible("Put it back") and not tab.is_visible("Keep it")
  tab.click("Undo")
  tab.click("Put it back")
  expect_the_first_offer(tab)
}

test "the next trade begins from the terms that were kept" {
  tab = open_traded()
  tab.click("Keep it")
  tab.type(trade_slider, "0")
  tab.click("Put it back")
  expect terms_shown(tab) == traded_offer
}

// None of these ends a trade.
type Event = move | reload | forecast | seats | remove_cost | add_cost | rename | other_deal

// The trade is on the first deal. `first_terms` is what putting it back should give.
fn go_through(tab: BrowserTab, event: Event, edit first_terms: List<Term>, edit dice: random.Rng) {
  plan = saved_plan(tab)
  match event {
    :move => enter(tab, "Guarantee to trade", "{dice.below(6000)}")
    :reload => tab.reload()
    :forecast => {
      tab.click(role(:tab, "Forecast"))
      tab.type("Best case", "{dice.below(101)}")
    }
    :seats => {
      tab.click(role(:tab, "House"))
      for seats in [10_000, 50 + dice.below(200)] { enter(tab, "Seats", "{seats}") }
    }
    :remove_cost => {
      cost = plan.run.costs[dice.below(3)]
      tab.click(role(:tab, "Costs"))
      tab.click("Remove {cost.name}")
      first_terms.retain(term => not term.recovers(cost.id))
    }
    :add_cost => {
      tab.click(role(:tab, "Costs"))
      tab.click("Add a venue cost")
    }
    :rename => enter(tab, "The deal’s name", "Offer {dice.below(100)}")
    :other_deal => {
      tab.click(role(:tab, "Company’s counter"))
      enter(tab, "Guarantee to trade", "{dice.below(6000)}")
      enter(tab, "First percentage", "{dice.below(100)}")
      tab.click(role(:tab, plan.deals[0].name))
    }
  }

  tab.click(role(:tab, "Terms"))
}

test "whatever happens meanwhile, in either tab, a trade goes back to the terms that it began from" {
  set_time_limit(5m)
  var dice = random.new(each(0..6))
  tabs = [open_plan(sample_plan), open_tab("/")]
  var first_terms: List<Term> = sample_plan.deals[0].terms
  enter(tabs[0], "Guarantee to trade", "3000")
  var events = List.filled_by(2 * Event.all.size, at => Event.all[at / 2])
  dice.shuffle(edit events)
  for event in events {
    before = saved_plan(tabs[0]).deals[0].terms
    go_through(tabs[dice.below(2)], event, edit first_terms, edit dice)

    // Only a move changes the rates.
    expect event == :move or scale_in(saved_plan(tabs[0]).deals[0].terms) == scale_in(before)
  }

  tabs[1].click("Put it back")
  expect saved_plan(tabs[0]).deals[0].terms == first_terms
}

type Ending =
  | put_back
  | keep
  | save_as_new
  | change_a_term
  | add_a_term
  | remove_a_term
  | move_a_term
  | delete_deal
  | start_over
  | open_link

fn end_by(tab: BrowserTab, ending: Ending) {
  match ending {
    :put_back => tab.click("Put it back")
    :keep => tab.click("Keep it")
    :save_as_new => tab.click("Save as a new deal")
    :change_a_term => enter(tab, "Box office commission", "5")
    :add_a_term => for step in ["Add a term", "Outside fee"] { tab.click(step) }
    :remove_a_term => tab.click("Remove Recover Technician")
    :move_a_term => {
      tab.press_in("Move Guarantee", "space")
      for key in ["down", "space"] { tab.press(key) }
    }
    :delete_deal => tab.click("Delete this deal")
    :start_over => for step in ["Start over", "With the sample", "Replace them"] { tab.click(step) }
    :open_link => {
      tab.visit(link_to(saved_plan(tab), "/"))
      tab.click("Open them")
    }
  }
}

test "each of these ends a trade, and Undo brings it back" {
  set_time_limit(2m)
  tab = open_traded()
  end_by(tab, each(Ending.all))
  plan = saved_plan(tab)
  expect plan == plan.as_sent() and not tab.is_visible("Put it back")
  tab.click("Undo")
  tab.click(role(:tab, "Venue’s offer"))
  tab.click("Put it back")
  expect saved_plan(tab) == sample_plan
}

test "a term that's entered again as it was doesn't end a trade" {
  tab = open_traded()
  enter(tab, "Box office commission", "4.80%")
  tab.click("Put it back")
  expect saved_plan(tab) == sample_plan
}

test "a trade doesn't pass to a copy of its deal, or to a deal that's given its id" {
  tab = open_traded()
  tab.click("Copy this deal")
  expect tab.value("Guaranteed minimum") == "3,000" and not tab.is_visible("Put it back")
  tab.click(role(:tab, "Venue’s offer"))
  expect tab.is_visible("Put it back")
  for step in ["Delete this deal", "New deal"] { tab.click(step) }
  expect saved_plan(tab).deals[3].id == 0 and not tab.is_visible("Put it back")
}
