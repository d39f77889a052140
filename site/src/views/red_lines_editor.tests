import test_tabs { css, open_tab, role }
import ../link { link_to }
import ../page_helpers {
  RedLine, deal_names, enter, lines_shown, offer, open_with_lines, saved_plan, set_line,
  set_most_losses, shares, small_plan,
}
import ../rules/red_lines { RedLines }
import ../sample { sample_plan }

with test_tabs

const blank: List<Text> = ["", "", "", ""]
const both_losses: List<Text> = ["9,000", "", "5,000", ""]

test "the four lines start blank, and each is saved, cleared and undone by itself" {
  tab = open_tab("/")
  expect lines_shown(tab) == blank
  for at, line in RedLine.all { set_line(tab, line, "{at}") }
  tab.reload()
  expect lines_shown(tab) == ["0", "1", "2", "3"]
  expect saved_plan(tab).red_lines == RedLines {
    company: Limits { most_loss: 0, most_chance: 1 },
    venue: Limits { most_loss: 2, most_chance: 3 },
  }

  for line in RedLine.all { set_line(tab, line, "") }
  expect saved_plan(tab) == sample_plan
  tab.click("Undo")
  expect lines_shown(tab) == ["", "", "", "3"]
}

test "a line is taken within its range, and refused outside it" {
  (line, typed, shown): (RedLine, Str, Str?) = each(
    (:company_loss, "£10,000,000", "10,000,000"),
    (:company_loss, "4999.99", "4,999.99"),
    (:company_loss, " ", ""),
    (:company_loss, "10,000,000.01", none),
    (:company_loss, "-1", none),
    (:venue_chance, "100%", "100"),
    (:venue_chance, "0", "0"),
    (:venue_chance, "101%", none),
    (:venue_chance, "12.5%", none),
    (:venue_chance, "-1", none),
  )
  tab = open_tab("/")
  for text in ["7", typed] { set_line(tab, line, text) }
  expect tab.value(role(:field, line.field)) == (shown else "7")
  expect tab.has_text(css("body"), "{line.field} has to be") == (shown is none)
}

test "setting a line changes no deal, trade or settlement" {
  tab = open_tab("/")
  enter(tab, "Guarantee to trade", "3000")
  (deals, settled) = (saved_plan(tab).deals, shares(tab))
  for line in RedLine.all { set_line(tab, line, "1") }
  expect saved_plan(tab).deals == deals and shares(tab) == settled
  tab.click("Put it back")
  expect saved_plan(tab).deals == sample_plan.deals and lines_shown(tab) == ["1", "1", "1", "1"]
}

test "a link is the same with red lines as without, and opens elsewhere with none" {
  tab = open_tab("/")
  tab.click("Copy link")
  before = tab.copied() else panic("a link was copied")
  tab.set_clipboard("")
  set_most_losses(tab, "9000", "5000")
  tab.click("Copy link")
  expect tab.copied() == before
  expect lines_shown(open_tab("/#{before.cut('#').1 else ""}", browser: "theirs")) == blank
}

test "mine outlast a reload, and a link to another run, which asks only if there's more to lose" {
  tab = open_with_lines()
  tab.reload()
  expect lines_shown(tab) == both_losses
  for _ in 0..2 {
    tab.visit(link_to(small_plan(offer()), "/"))
    expect deal_names(tab) == ["Offer", "Halves"] and not tab.is_visible("Open them")
    expect lines_shown(tab) == both_losses
  }

  tab.visit(link_to(sample_plan, "/"))
  tab.click("Open them")
  expect deal_names(tab).size == 3 and lines_shown(tab) == both_losses
}

test "starting over asks, and clears them, and Undo brings them back" {
  tab = open_with_lines()
  for step in ["Start over", each("With the sample", "With a blank run"), "Replace them"] {
    tab.click(step)
  }

  expect lines_shown(tab) == blank
  tab.click("Undo")
  expect lines_shown(tab) == both_losses
}

test "two tabs keep each other's lines, even with one half typed" {
  (first, second) = (open_tab("/"), open_tab("/"))
  first.click(role(:tab, "Red lines"))
  first.type(role(:field, RedLine.venue_loss.field), "5000")
  set_line(second, :venue_chance, "50")
  first.press("enter")
  for tab in [first, second] { expect lines_shown(tab) == ["", "", "5,000", "50"] }
}
