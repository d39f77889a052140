import codec
import json
import test_tabs { css, open_tab }
import ../page_helpers { deal_names, enter, offer, open_deal, shares, small_plan }

with test_tabs

test "the other side sees the same deals, and keeps its changes after a reload" {
  mine = open_deal(offer())
  mine.click("Copy link")
  copied = mine.copied() else panic("a link was copied")
  expect copied.starts_with("http")
  theirs = open_tab("/#{copied.cut('#').1 else ""}", browser: "company")
  expect deal_names(theirs) == ["Offer", "Halves"] and shares(theirs) == shares(mine)
  enter(theirs, "First percentage", "35")
  theirs.reload()
  expect theirs.value("First percentage") == "35" and not theirs.is_visible("Keep mine")
}

test "a link asks before it replaces someone's work" {
  tab = open_tab("/")
  enter(tab, "The deal’s name", "Mine")
  address = link_to(small_plan(offer()), "/")
  tab.visit(address)
  tab.click("Keep mine")
  expect deal_names(tab)[0] == "Mine"
  tab.visit(address)
  tab.click("Open them")
  expect deal_names(tab) == ["Offer", "Halves"]
  tab.click("Undo")
  expect deal_names(tab)[0] == "Mine"
}

test "a link that's cut short is reported" {
  tab = open_tab(link_to(small_plan(offer()), "/")[..200])
  expect tab.is_visible("That link is cut short or damaged, so it wasn’t opened.")
  expect deal_names(tab).size == 3
}

test "so is one whose deal recovers a cost that its run doesn't have" {
  text = json.encode(small_plan(offer())).replace(`"cost":1`, `"cost":0`)
  tab = open_tab("/#{marker}{codec.base64_url(text)}")
  expect tab.is_visible("That link is cut short or damaged, so it wasn’t opened.")
  expect deal_names(tab).size == 3
}

test "each warning that relies on Undo says that another tab can take it away" {
  (tab, other) = (open_deal(offer()), open_tab("/"))
  is_link = each(true, false)
  if is_link {
    tab.visit(link_to(small_plan([]), "/"))
  } else {
    for step in ["Start over", "With a blank run"] { tab.click(step) }
  }

  warning = tab.texts(css("dialog")).join("")
  tab.click(if is_link { "Open them" } else { "Replace them" })
  other.click("New deal")
  expect tab.is_disabled("Undo")
  expect warning.contains("another tab")
}
