import ../sample { sample_plan }
import ./deal { Deal }
import ./run { Cost }

test "no edit to the run, the forecast or a deal changes a red line" (lines: RedLines) {
  var plan = copy sample_plan
  plan.set_red_lines(lines)
  plan.set_title("Hamlet")
  plan.set_seats(60)
  plan.set_prices(sample_plan.run.prices[1..])
  plan.set_discounts([])
  plan.add_cost(:venue)
  plan.replace_cost(Cost { ..sample_plan.run.costs[0], amount: 1 })
  plan.remove_cost(2)
  plan.forecast = plan.forecast.with_worst(90)
  for is_kept in [false, true] {
    expect plan.trade(copy plan.deals[0], 8000)
    if is_kept { plan.end_trade(0) } else { plan.put_back(copy plan.deals[0]) }
  }

  plan.add_deal("New", [])
  plan.replace_deal(Deal { ..sample_plan.deals[1], terms: [] })
  plan.remove_deal(0)
  expect plan.red_lines == lines
}
