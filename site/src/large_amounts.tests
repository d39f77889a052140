// The amounts of a very large run, on screens of each layout.
import test_tabs { css, role }
import ./page_helpers { enter, open_plan, shares }
import ./rules/run { Price }
import ./sample { sample_plan }

with test_tabs

test "the settlement's shares are each on one line, and the guarantee's fields show all of it" {
  set_time_limit(2m)
  var plan = copy sample_plan
  plan.set_seats(1000)
  plan.set_prices([Price { name: "All shows", shows: 100, ticket: 1000 }])
  plan.set_discounts([])
  tab = open_plan(plan)
  tab.resize(each(320, 1100, 1400), 800)
  enter(tab, "Guaranteed minimum", "10,000,000")
  enter(tab, "Tickets sold", "99,999")
  expect shares(tab) == ["£99,999,000.00", "£4,799,952.00", "£28,562,554.40", "£66,636,493.60"]

  // A line is under 30 pixels high, and two are over 45.
  boxes = tab.bounding_boxes(css(".shares dt + dd"))
  expect boxes.all(box => box.height < 30.0 and boxes.count(other => other.overlaps(box)) == 1)
  expect not tab.overflows_horizontally(css(".shares, .shares dd, html"))
  for field in ["Guaranteed minimum", "Guarantee to trade"] {
    expect tab.value(field) == "10,000,000" and not tab.overflows_horizontally(role(:field, field))
  }
}
