import test_tabs { BrowserTab, css, open_tab, role }
import ../page_helpers { trade_slider }

with test_tabs

const first_risks: List<Text> = ["36%", "−£11,246.84", "63%", "−£1,700.00"]

fn figures(tab: BrowserTab) -> List<Text> { tab.texts(css(".trade .risk-figures dt + dd")) }

fn figures_before(tab: BrowserTab) -> List<Text> { tab.texts(css(".risk-figures .before")) }

test "each side's risk moves with the slider, beside that of the starting terms" {
  tab = open_tab("/")
  expect tab.texts(css(".risk-figures dt")) == [
    "Company’s chance of a loss",
    "Company’s worst result",
    "Venue’s chance of a loss",
    "Venue’s worst result",
  ]
  expect figures(tab) == first_risks and figures_before(tab) == []
  for amount in [5000, 3000] { tab.type(trade_slider, "{amount}") }
  for _ in 0..2 {
    expect figures(tab) == ["32%", "−£7,500.00", "45%", "−£5,446.84"]
    expect figures_before(tab) == first_risks.map(figure => "was {figure}")
    tab.reload()
  }

  tab.click("Keep it")
  expect figures(tab)[0] == "32%" and figures_before(tab) == []
}

test "the starting terms' risk is on the current figures too" {
  tab = open_tab("/")
  tab.type(trade_slider, "3000")
  tab.click(role(:tab, "Forecast"))
  tab.type("Worst case", "20")
  was = figures_before(tab)
  tab.click("Put it back")
  expect figures(tab) != first_risks and was == figures(tab).map(figure => "was {figure}")
}

test "a deal that can't be traded still has its risk" {
  tab = open_tab("/")
  tab.click(role(:tab, "Flat hire"))
  expect figures(tab) == ["41%", "−£13,446.84", "0%", "£500.00"]
}
