import test_tabs { BrowserTab, css, role }
import ../page_helpers { offer, open_deal, shares }

with test_tabs

fn add(tab: BrowserTab, path: [Str]) {
  tab.click("Add a term")
  for item in path { tab.click(role(:menuitem, item)) }
}

fn titles(tab: BrowserTab) -> List<Text> { tab.texts(css(".term h3")) }

test "new terms fall into the usual order" {
  tab = open_deal([])
  expect tab.is_visible("There are no terms yet, so the company keeps everything.")
  add(tab, ["Stepped percentage"])
  add(tab, ["Outside fee"])
  add(tab, ["Recover a company cost", "Posters"])
  add(tab, ["Guaranteed minimum"])
  expect titles(tab)
    == ["1. Royalties", "2. Guarantee", "3. Recover Posters", "4. Venue’s percentage"]
  expect shares(tab) == ["£5,000.00", "£150.00", "£1,780.00", "£3,070.00"]
}

test "a cost that's recovered isn't offered again until its term is removed" {
  tab = open_deal(offer())
  add(tab, ["Recover a venue cost"])
  expect tab.is_disabled(role(:menuitem, "Technician (already a term)"))
  for _ in 0..2 { tab.press("escape") }
  tab.click("Remove Recover Technician")
  expect titles(tab).size == 3
  add(tab, ["Recover a venue cost", "Technician"])
  expect titles(tab)[2] == "3. Recover Technician"
}

test "terms are settled in the order that's shown, and a move can be called off" {
  tab = open_deal(offer())
  tab.type("Audience", "800")
  handle = css(".terms li:nth-child(3) button:not(.ghost)")
  for last_key in ["escape", "space"] {
    expect tab.is_disabled("Undo")
    tab.press_in(handle, "space")
    tab.press("down")
    tab.press(last_key)
  }

  expect titles(tab)
    == ["1. Commission", "2. Guarantee", "3. Venue’s percentage", "4. Recover Technician"]
  expect tab.texts(css(".statement b:not(.amount)"))[1..5] == titles(tab)

  // The venue now has 40% of £7,600, and then the technician's £500.
  expect shares(tab) == ["£8,000.00", "£400.00", "£3,540.00", "£4,060.00"]
}
