// The most that the venue could expect from a whole range of percentages. It's what lets
// trade.stet rule that range out without trying each one.
import ./contract { books_of, in_order }
import ./deal { Term }
import ./expectation { average_pence }
import ./forecast { Forecast }
import ./higher_rates { best_books, best_pay_below }
import ./ledger { Ledger, Payment }
import ./money { Pounds }
import ./run { Cost, Run, Sales }

// `low` and `high` are one deal, at its lowest and highest rates.
pub fn income_ceiling(low: [Term], high: [Term], run: Run, forecast: Forecast) -> Pounds {
  require low.size == high.size

  spec house = run.sellout()
  spec best_pay = best_pay_below(forecast, forecast.best + 1, low, high, run.costs, house)
  claim result.units == average_pence(forecast, best_pay)

  sellout = run.sellout()
  var weighted: i128 = 0
  for fullness in forecast.worst..=forecast.best {
    invariant weighted == best_pay_below(forecast, fullness, low, high, run.costs, house)

    income = best_of_both(low, high, run.costs, sellout.sales_at(fullness)).venue()
    weighted += i128(income.units) * forecast.odds(fullness)
  }

  forecast.average(weighted)
}

// Settles at the high rates, but tops the venue up from the pot after any term by which the low
// rates would have paid it more.
fn best_of_both(low: [Term], high: [Term], costs: [Cost], sales: Sales) -> Ledger {
  require low.size == high.size
  claim books_of(result) == best_books(low, high, costs, sales, low.size)

  var best = Ledger { pot: sales.takings }, at_low = Ledger { pot: sales.takings }
  for at in 0..low.size {
    invariant books_of(at_low) == in_order(low[..at], costs, sales, sales.takings.units)
    invariant books_of(best) == best_books(low, high, costs, sales, at)

    at_low = at_low.after(at_low.payment_for(low[at].clause, costs, sales))
    best = best.after(best.payment_for(high[at].clause, costs, sales))
    behind = max(at_low.venue() - best.venue(), 0)
    best = best.after(Payment { account: :venue_extras, amount: behind })
  }

  best
}
