import test_tabs { BrowserTab, css, open_tab, role }
import ../page_helpers { RedLine, open_plan, set_line, set_most_losses, trade_slider }
import ../rules/fixtures { commission, numbered, recovery, small_run }
import ../rules/forecast { Forecast }
import ../rules/plan { Plan }
import ../rules/run { Cost, Run }

with test_tabs

fn rows(tab: BrowserTab) -> List<Text> { tab.texts(css(".comparison .risk-table tbody tr")) }

test "the comparison gives each side's risk under every deal, and follows a trade" {
  tab = open_tab("/")
  expect tab.texts(css(".risk-table th")) == [
    "Deal",
    "Company’s chance of a loss",
    "Company’s worst result",
    "Venue’s chance of a loss",
    "Venue’s worst result",
  ]
  expect rows(tab) == [
    "Venue’s offer 36% −£11,246.84 63% −£1,700.00",
    "Company’s counter 26% −£7,246.84 47% −£5,700.00",
    "Flat hire 41% −£13,446.84 0% £500.00",
  ]
  tab.type(trade_slider, "3000")
  expect rows(tab)[0] == "Venue’s offer 32% −£7,500.00 45% −£5,446.84"
  tab.click(role(:button, "Company’s worst result"))
  expect tab.texts(css(".risk-table .deal-name"))
    == ["Flat hire", "Venue’s offer", "Company’s counter"]
}

test "it finds a worst result that comes at half full" {
  run = Run { ..small_run(), costs: [Cost { id: 0, name: "Room", side: :venue, amount: 5000 }] }
  tab = open_plan(Plan(run, Forecast { worst: 10, likeliest: 60, best: 95 }, [
    Deal { id: 0, name: "Offer", terms: numbered([recovery(0), commission(10)]) },
  ]))
  expect rows(tab) == ["Offer 49% −£500.00 37% −£4,000.00"]
}

fn crossed(tab: BrowserTab) -> List<Text> { tab.texts(css(".comparison .crossed-lines li")) }

test "with any red line set, it says which each deal crosses" {
  tab = open_tab("/")
  expect crossed(tab) == []
  set_most_losses(tab, "9000", "5000")
  expect crossed(tab) == [
    "Venue’s offer crosses the company’s line on its worst loss (£9,000).",
    "Company’s counter crosses the venue’s line on its worst loss (£5,000).",
    "Flat hire crosses the company’s line on its worst loss (£9,000).",
  ]
  tab.type(trade_slider, "4750")
  expect crossed(tab)[0] == "Venue’s offer crosses no red line."
  set_line(tab, :company_chance, "20")
  set_line(tab, :venue_chance, "0")
  expect crossed(tab)[1]
    == "Company’s counter crosses the company’s line on its chance of a loss (20%), the venue’s line on its worst loss (£5,000) and the venue’s line on its chance of a loss (0%)."
}

test "being exactly on a line doesn't cross it" {
  (line, on_it, just_under): (RedLine, Str, Str) = each(
    (:company_loss, "11,246.84", "11,246.83"),
    (:company_chance, "36", "35"),
    (:venue_loss, "1700", "1699.99"),
    (:venue_chance, "63", "62"),
  )
  tab = open_tab("/")
  set_line(tab, line, on_it)
  expect crossed(tab)[0] == "Venue’s offer crosses no red line."
  set_line(tab, line, just_under)
  expect crossed(tab)[0].starts_with("Venue’s offer crosses the")
}

test "a worst result that's a profit crosses no line, even one of £0" {
  tab = open_tab("/")
  for line in [RedLine.venue_loss, RedLine.venue_chance] { set_line(tab, line, "0") }
  expect crossed(tab)[2] == "Flat hire crosses no red line."
}
