import test_tabs { open_tab, role }
import ../page_helpers { clicks_until_disabled, enter, offer, open_deal, shares }

with test_tabs

test "a fee can be renamed, and charged on each basis" {
  tab = open_deal(offer())
  enter(tab, "Name of Commission", "Cards")
  enter(tab, "Cards", "2.5")
  expect shares(tab)[1] == "£125.00"
  tab.type("Basis of Cards", "of what’s left")
  expect tab.is_visible("2.5% of the £5,000 left")
  tab.type("Basis of Cards", "on each ticket")
  enter(tab, "Cards", ".3")
  expect shares(tab)[1] == "£150.00"
  tab.type("Basis of Cards", "for the run")
  enter(tab, "Cards", "393.60")
  expect shares(tab)[1] == "£393.60"
}

test "a fee's rate carries over between two bases, and its figure starts afresh on any other" {
  tab = open_tab("/")
  for (basis, figure, fees) in [
    ("of what’s left", "4.8", "£984.15"),
    ("of the takings", "4.8", "£984.15"),
    ("on each ticket", "0.25", "£432.00"),
    ("for the run", "100", "£100.00"),
    ("of what’s left", "3", "£615.09"),
  ] {
    tab.type("Basis of Box office commission", basis)
    expect tab.value(role(:field, "Box office commission")) == figure and shares(tab)[1] == fees
  }
}

test "a guarantee can be changed, and paid on top of the percentage" {
  tab = open_deal(offer())
  enter(tab, "Guaranteed minimum", "1,000")
  expect shares(tab)[2] == "£2,200.00"
  tab.click("Counts towards the percentage")
  expect shares(tab)[2] == "£2,800.00"
}

test "a recovery can be capped, and uncapped" {
  tab = open_deal(offer())
  tab.click("Cap Technician")
  enter(tab, "The cap on Technician", "400")
  expect shares(tab)[2] == "£2,200.00"
  tab.click("Cap Technician")
  expect shares(tab)[2] == "£2,300.00"
}

test "steps can be added, changed and removed, but not put out of order" {
  tab = open_deal(offer())
  tab.type("Audience", "1000")
  enter(tab, "First percentage", "30")
  for _ in 0..2 { tab.click("Add a step") }
  enter(tab, "Step 1 percentage", "20")
  enter(tab, "Step 2 percentage", "10")
  enter(tab, "Step 2 threshold", "8000")

  // £9,000 is shared: £1,500, £600 and £100, after the technician's £500.
  expect shares(tab)[2] == "£2,700.00"
  enter(tab, "Step 1 threshold", "8000")
  expect tab.is_visible("Each step has to start above the one before it.")
  expect tab.value("Step 1 threshold") == "5,000"
  enter(tab, "First percentage", "100.01")
  expect tab.value("First percentage") == "30"
  tab.click("Remove step 1")
  expect shares(tab)[2] == "£3,000.00"
}

test "there's room for eight steps" {
  tab = open_tab("/")
  expect clicks_until_disabled(tab, "Add a step") == 7
  expect tab.value("Step 8 percentage") == "30" and tab.value("Step 8 threshold") == "55,000"
}

test "a step can't be added if it would start above the largest amount" {
  tab = open_tab("/")
  enter(tab, "Step 1 threshold", "9,995,000")
  expect not tab.is_disabled("Add a step")
  enter(tab, "Step 1 threshold", "9,995,000.01")
  expect tab.is_disabled("Add a step")
}
