import test_tabs { BrowserTab, css, open_tab, role }
import ../page_helpers { open_plan }
import ../rules/fixtures { commission, numbered, recovery, small_run }
import ../rules/forecast { Forecast }
import ../rules/plan { Plan }
import ../rules/run { Cost, Run }

with test_tabs

fn rows(tab: BrowserTab) -> List<Text> { tab.texts(css(".comparison .risk-table tbody tr")) }

test "the comparison gives each side's risk under every deal, and follows a trade" {
  tab = open_tab("/")
  expect tab.texts(css(".risk-table th")) == [
    "Deal",
    "Company’s chance of a loss",
    "Company’s worst result",
    "Venue’s chance of a loss",
    "Venue’s worst result",
  ]
  expect rows(tab) == [
    "Venue’s offer 36% −£11,246.84 63% −£1,700.00",
    "Company’s counter 26% −£7,246.84 47% −£5,700.00",
    "Flat hire 41% −£13,446.84 0% £500.00",
  ]
  tab.type("Guarantee against percentage", "3000")
  expect rows(tab)[0] == "Venue’s offer 32% −£7,500.00 45% −£5,446.84"
  tab.click(role(:button, "Company’s worst result"))
  expect tab.texts(css(".risk-table .deal-name"))
    == ["Flat hire", "Venue’s offer", "Company’s counter"]
}

test "it finds a worst result that comes at half full" {
  run = Run { ..small_run(), costs: [Cost { id: 0, name: "Room", side: :venue, amount: 5000 }] }
  tab = open_plan(Plan(run, Forecast { worst: 10, likeliest: 60, best: 95 }, [
    Deal { id: 0, name: "Offer", terms: numbered([recovery(0), commission(10)]) },
  ]))
  expect rows(tab) == ["Offer 49% −£500.00 37% −£4,000.00"]
}
