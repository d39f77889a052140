// What the tests of the page share: plans to open it on, and ways to fill it in and read it.
import json
import test_tabs { BrowserTab, css, open_blank_tab, open_tab, role }
import ./rules/deal { Clause, Deal }
import ./rules/fixtures {
  commission, guarantee, numbered, percentage, recovery, small_run, technician,
}
import ./rules/forecast { Forecast }
import ./rules/plan { Plan }
import ./rules/run { Cost, Run }

pub fn offer() -> List<Clause> {
  [commission(5), guarantee(1800), recovery(technician), percentage(40)]
}

// Its first deal has these clauses, and its second is an even split. It expects half a house.
pub fn small_plan(clauses: [Clause]) -> Plan { plan_for(small_run(), clauses) }

pub fn plan_for(run: Run, clauses: [Clause]) -> Plan {
  Plan(run, Forecast { worst: 50, likeliest: 50, best: 50 }, [
    Deal { id: 0, name: "Offer", terms: numbered(clauses) },
    Deal { id: 1, name: "Halves", terms: numbered([percentage(50)]) },
  ])
}

// The company recovers its one cost of £2,600, and then there's a £2,000 guarantee.
pub fn recovery_before_guarantee() -> Plan {
  run = Run { ..small_run(), costs: [Cost { id: 0, name: "Digs", side: :company, amount: 2600 }] }
  Plan(run, Forecast { worst: 50, likeliest: 50, best: 50 }, [
    Deal { id: 0, name: "Offer", terms: numbered([recovery(0), guarantee(2000)]) },
  ])
}

pub fn open_plan(plan: Plan) -> BrowserTab {
  tab = open_blank_tab()
  tab.store(:local, "plan", json.encode(plan))
  tab.visit("/")
  tab
}

pub fn saved_plan(tab: BrowserTab) -> Plan {
  json.decode<Plan>(tab.stored(:local, "plan") else panic("the test saved a plan"))
}

pub fn open_deal(clauses: [Clause]) -> BrowserTab { open_plan(small_plan(clauses)) }

// Half a house is certain. The venue expects £2,000 and 20% of the other £3,000, which leaves the
// company £600 short.
pub fn open_certain() -> BrowserTab {
  open_deal([guarantee(2000, is_on_top: true), percentage(20)])
}

// The sample's "Venue’s offer", slid from £7,000 to £3,000.
pub fn open_traded() -> BrowserTab {
  tab = open_tab("/")
  tab.type(trade_slider, "3000")
  expect terms_shown(tab) == traded_offer
  tab
}

// The sample, where the company can afford to lose £9,000 and the venue £5,000.
pub fn open_with_lines() -> BrowserTab {
  tab = open_tab("/")
  set_most_losses(tab, "9000", "5000")
  tab
}

pub const trade_slider = "Guarantee against percentage"

pub fn enter(tab: BrowserTab, field: Str, text: Str) {
  tab.type(role(:field, field), text)
  tab.press("enter")
}

pub fn clicks_until_disabled(tab: BrowserTab, button: Str) -> Int {
  var clicks = 0
  while not tab.is_disabled(button) {
    tab.click(button)
    clicks += 1
  }

  clicks
}

pub table RedLine | field: Str {
  company_loss    | "Most the company can afford to lose"
  company_chance  | "Highest chance of a loss for the company"
  venue_loss      | "Most the venue can afford to lose"
  venue_chance    | "Highest chance of a loss for the venue"
}

pub fn set_line(tab: BrowserTab, line: RedLine, text: Str) {
  tab.click(role(:tab, "Red lines"))
  enter(tab, line.field, text)
}

pub fn lines_shown(tab: BrowserTab) -> List<Text> {
  tab.click(role(:tab, "Red lines"))
  RedLine.all.map(line => tab.value(role(:field, line.field)))
}

pub fn set_most_losses(tab: BrowserTab, company: Str, venue: Str) {
  set_line(tab, :company_loss, company)
  set_line(tab, :venue_loss, venue)
}

// The takings, and what goes to outside fees, the venue and the company.
pub fn shares(tab: BrowserTab) -> List<Text> { tab.texts(css(".shares dt + dd")) }

pub fn deal_names(tab: BrowserTab) -> List<Text> { tab.texts(css(".deal-bar [role=tab]")) }

// What `terms_shown` gives for the sample's "Venue’s offer", before and after `open_traded`.
pub const first_offer = "4.8% fee, £7,000 at 40% then 30%"
pub const traded_offer = "4.8% fee, £3,000 at 46.14% then 36.14%"

// The guarantee and the percentage, with the sample's commission and a first step if the deal has
// them. The Terms tab has to be open, and the trade's panel has to agree with it.
pub fn terms_shown(tab: BrowserTab) -> Text {
  (guaranteed, rate) = (tab.value("Guaranteed minimum"), tab.value("First percentage"))
  expect tab.value("Guarantee to trade") == guaranteed
  expect tab.texts(css(".share strong")) == ["{rate}%"]
  var shown = "£{guaranteed} at {rate}%"
  if value_if_shown(tab, "Box office commission") is some(fee) { shown = "{fee}% fee, {shown}" }
  if value_if_shown(tab, "Step 1 percentage") is some(step) {
    expect tab.texts(css(".share small")) == ["then {step}% above £{tab.value("Step 1 threshold")}"]
    shown.add(" then {step}%")
  }

  shown
}

fn value_if_shown(tab: BrowserTab, label: Str) -> Text? {
  field = role(:field, label)
  if tab.count(field) == 0 { none } else { tab.value(field) }
}

pub fn set_best_case(tab: BrowserTab, fullness: Int) {
  tab.click(role(:tab, "Forecast"))
  tab.type("Best case", "{fullness}")
  tab.click(role(:tab, "Terms"))
}
