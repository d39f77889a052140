import test_tabs
import ../page_helpers { enter, offer, open_deal, shares }

with test_tabs

test "a fee can be renamed, and charged on each basis" {
  tab = open_deal(offer())
  enter(tab, "Name of Commission", "Cards")
  enter(tab, "Cards", "2.5")
  expect shares(tab)[1] == "£125.00"
  tab.type("Basis of Cards", "of what’s left")
  expect tab.is_visible("2.5% of the £5,000 left")
  tab.type("Basis of Cards", "on each ticket")
  enter(tab, "Cards", ".3")
  expect shares(tab)[1] == "£150.00"
  tab.type("Basis of Cards", "for the run")
  enter(tab, "Cards", "393.60")
  expect shares(tab)[1] == "£393.60"
}

test "a guarantee can be changed, and paid on top of the percentage" {
  tab = open_deal(offer())
  enter(tab, "Guaranteed minimum", "1,000")
  expect shares(tab)[2] == "£2,200.00"
  tab.click("Counts towards the percentage")
  expect shares(tab)[2] == "£2,800.00"
}

test "a recovery can be capped, and uncapped" {
  tab = open_deal(offer())
  tab.click("Cap Technician")
  enter(tab, "The cap on Technician", "400")
  expect shares(tab)[2] == "£2,200.00"
  tab.click("Cap Technician")
  expect shares(tab)[2] == "£2,300.00"
}

test "steps can be added, changed and removed, but not put out of order" {
  tab = open_deal(offer())
  tab.type("Audience", "1000")
  enter(tab, "First percentage", "30")
  for _ in 0..2 { tab.click("Add a step") }
  enter(tab, "Step 1 percentage", "20")
  enter(tab, "Step 2 percentage", "10")
  enter(tab, "Step 2 threshold", "8000")

  // £9,000 is shared: £1,500, £600 and £100, after the technician's £500.
  expect shares(tab)[2] == "£2,700.00"
  enter(tab, "Step 1 threshold", "8000")
  expect tab.is_visible("Each step has to start above the one before it.")
  expect tab.value("Step 1 threshold") == "5,000"
  enter(tab, "First percentage", "100.01")
  expect tab.value("First percentage") == "30"
  tab.click("Remove step 1")
  expect shares(tab)[2] == "£3,000.00"
}
