// Every list that the editor has, as its rows are removed.
import test_tabs { BrowserTab, css, open_tab, role }

with test_tabs

const remove_buttons = `.editor [aria-label^="Remove "]`

// The sample, with a second step, so that each list has a row to move up.
fn open_part(part: Str) -> BrowserTab {
  tab = open_tab("/")
  tab.click("Add a step")
  tab.click(role(:tab, part))
  tab
}

test "in every list, a double click removes just one row" {
  set_time_limit(5m)
  (part, row) = each(
    ("Terms", "Guarantee"),
    ("Terms", "step 1"),
    ("House", "Previews"),
    ("House", "Two for one"),
    ("Costs", "Wages"),
  )
  tab = open_part(part)
  before = tab.count(css(remove_buttons))
  tab.double_click("Remove {row}")
  expect tab.count(css(remove_buttons)) == before - 1
}

test "a figure that's half typed doesn't land in the next row, if its own is removed" {
  (part, row, field) = each(
    ("Terms", "step 1", "Step 1 percentage"),
    ("House", "Previews", "Previews full price"),
    ("House", "Two for one", "Two for one discount"),
    ("Costs", "Wages", "Wages"),
  )
  (mine, theirs) = (open_part(part), open_part(part))
  mine.type(role(:field, field), "77.77")
  theirs.click("Remove {row}")
  saved = theirs.stored(:local, "plan")
  mine.press("enter")
  expect mine.stored(:local, "plan") == saved
}

test "the keyboard stays in a list when one of its rows is removed" {
  set_time_limit(2m)
  (part, row, next) = each(
    ("Terms", "step 1", "Remove Venue’s percentage"),
    ("House", "Previews", "Name of price 1"),
    ("House", "Concessions", "Name of discount 1"),
    ("Costs", "Room and build", "Name of Front of house"),
  )
  tab = open_part(part)
  tab.press_in("Remove {row}", "enter")
  tab.press("tab")
  expect tab.is_focused(next)
}
