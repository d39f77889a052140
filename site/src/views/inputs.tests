import test_tabs { css, role }
import ../page_helpers { enter, offer, open_deal }

with test_tabs

test "each kind of field takes a bare number or its own unit, and says so of any other" {
  (field, own) = each(("Guaranteed minimum", "£7"), ("Commission", "7%"), ("Tickets sold", "7"))
  typed = each("7", "£7", "7%", "£7%")
  tab = open_deal(offer())
  before = tab.value(role(:field, field))
  enter(tab, field, typed)
  is_taken = typed == "7" or typed == own
  expect tab.value(role(:field, field)) == if is_taken { "7" } else { before }
  expect tab.has_text(css("body"), "{field} has to be") != is_taken
}
