import test_tabs { BrowserTab, css, open_tab, role }
import ../page_helpers { enter, offer, open_deal }

with test_tabs

test "each kind of field takes a bare number or its own unit, and says so of any other" {
  (field, own) = each(("Guaranteed minimum", "£7"), ("Commission", "7%"), ("Tickets sold", "7"))
  typed = each("7", "£7", "7%", "£7%")
  tab = open_deal(offer())
  before = tab.value(role(:field, field))
  enter(tab, field, typed)
  is_taken = typed == "7" or typed == own
  expect tab.value(role(:field, field)) == if is_taken { "7" } else { before }
  expect tab.has_text(css("body"), "{field} has to be") != is_taken
}

test "a figure that could be read a thousand times too small or too large is refused" {
  money = "has to be in pounds and pence, from £0 to £10,000,000."
  (part, field, typed, reason) = each(
    ("Terms", "Guaranteed minimum", "7.500", money),
    ("Terms", "Guaranteed minimum", "7500.000", money),
    ("Terms", "Guaranteed minimum", "0,500", money),
    ("Terms", "Guaranteed minimum", ",500", money),
    ("Terms", "Guaranteed minimum", "7500,000", money),
    ("House", "Seats", "1.000", "has to be a whole number from 1 to"),
    ("Terms", "Box office commission", "4.800", "has to be from 0% to 100%, with at most two"),
    ("Red lines", "Most the company can afford to lose", "9.000", "has to be blank, or in pounds"),
    ("Red lines", "Highest chance of a loss for the venue", "5.000", "has to be blank, or a whole"),
  )
  tab = open_tab("/")
  tab.click(role(:tab, part))
  before = tab.value(role(:field, field))
  enter(tab, field, typed)
  expect tab.has_text(css("body"), "{field} {reason}")
  expect tab.value(role(:field, field)) == before and tab.is_disabled("Undo")
}

test "one that reads plainly is saved" {
  (typed, saved) = each(
    ("7,500", "7,500"),
    ("£7,500.00", "7,500"),
    ("7500", "7,500"),
    ("7.5", "7.50"),
    ("7.50", "7.50"),
    (".5", "0.50"),
    ("1,000,000", "1,000,000"),
  )
  tab = open_tab("/")
  enter(tab, "Guaranteed minimum", typed)
  tab.reload()
  expect tab.value("Guaranteed minimum") == saved
}

// `taken` is what's typed and what it's saved as. `refused` then has to leave that as it is.
fn expect_limit(tab: BrowserTab, field: Str, taken: (Str, Str), refused: Str, reason: Str) {
  enter(tab, field, taken.0)
  expect tab.value(role(:field, field)) == taken.1 and not tab.has_text(css("body"), "has to be")
  enter(tab, field, refused)
  expect tab.value(role(:field, field)) == taken.1 and tab.is_visible("{field} has to be {reason}.")
}

test "a guarantee may be up to £10,000,000, and can't be blank" {
  (most, refused) = ("10,000,000", each("10,000,000.01", ""))
  reason = "in pounds and pence, from £0 to £10,000,000"
  expect_limit(open_tab("/"), "Guaranteed minimum", (most, most), refused, reason)
}

test "a ticket's price, or a fee on each, may be up to £1,000" {
  tab = open_tab("/")
  tab.type("Basis of Box office commission", "on each ticket")
  (part, field) = each(("House", "Previews full price"), ("Terms", "Box office commission"))
  tab.click(role(:tab, part))
  expect_limit(tab, field, ("1,000", "1,000"), "1,000.01", "in pounds and pence, from £0 to £1,000")
}

test "a price has from 1 to 200 whole shows" {
  tab = open_tab("/")
  tab.click("House")
  (taken, refused) = (each(("200", "200"), ("4.00", "4")), each("0", "201", "4.5"))
  expect_limit(tab, "Previews shows", taken, refused, "a whole number from 1 to 200")
}
