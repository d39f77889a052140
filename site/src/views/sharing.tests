import codec
import json
import test_tabs { css, open_tab }
import ../page_helpers { deal_names, enter, offer, open_deal, saved_plan, shares, small_plan }
import ../sample { sample_plan }

with test_tabs

test "the other side sees the same deals, and keeps its changes after a reload" {
  mine = open_deal(offer())
  mine.click("Copy link")
  copied = mine.copied() else panic("a link was copied")
  expect copied.starts_with("http")
  theirs = open_tab("/#{copied.cut('#').1 else ""}", browser: "company")
  expect deal_names(theirs) == ["Offer", "Halves"] and shares(theirs) == shares(mine)
  enter(theirs, "First percentage", "35")
  theirs.reload()
  expect theirs.value("First percentage") == "35" and not theirs.is_visible("Keep mine")
}

data RefusingCopier {}

RefusingCopier is Copier {
  fn write(self, _text: Str) -> Copier.write { :refused }
}

test "if the browser won't copy a link, a box shows one that opens this plan"
    with Copier = RefusingCopier {} {
  mine = open_tab("/")
  mine.click("Copy link")
  expect mine.copied() is none and not mine.has_text(css("body"), "Link copied")
  shown = mine.value(css("dialog input"))
  expect shown.starts_with("http")
  mine.click("Done")
  expect mine.count(css("dialog input")) == 0

  // The other side has work of its own, so that it can't get the sample just by visiting.
  theirs = open_deal(offer())
  theirs.visit("/#{shown.cut('#').1 else ""}")
  theirs.click("Open them")
  expect saved_plan(theirs) == sample_plan
}

test "a link asks before it replaces someone's work" {
  tab = open_tab("/")
  enter(tab, "The deal’s name", "Mine")
  address = link_to(small_plan(offer()), "/")
  tab.visit(address)
  tab.click("Keep mine")
  expect deal_names(tab)[0] == "Mine"
  tab.visit(address)
  tab.click("Open them")
  expect deal_names(tab) == ["Offer", "Halves"]
  tab.click("Undo")
  expect deal_names(tab)[0] == "Mine"
}

test "a link that's cut short is reported" {
  tab = open_tab(link_to(small_plan(offer()), "/")[..200])
  expect tab.is_visible("That link is cut short or damaged, so it wasn’t opened.")
  expect deal_names(tab).size == 3
}

test "so is one whose deal recovers a cost that its run doesn't have" {
  text = json.encode(small_plan(offer())).replace(`"cost":1`, `"cost":0`)
  tab = open_tab("/#{marker}{codec.base64_url(text)}")
  expect tab.is_visible("That link is cut short or damaged, so it wasn’t opened.")
  expect deal_names(tab).size == 3
}

test "each warning that relies on Undo says that another tab can take it away" {
  (tab, other) = (open_deal(offer()), open_tab("/"))
  is_link = each(true, false)
  if is_link {
    tab.visit(link_to(small_plan([]), "/"))
  } else {
    for step in ["Start over", "With a blank run"] { tab.click(step) }
  }

  warning = tab.texts(css("dialog")).join("")
  tab.click(if is_link { "Open them" } else { "Replace them" })
  other.click("New deal")
  expect tab.is_disabled("Undo")
  expect warning.contains("another tab")
}
