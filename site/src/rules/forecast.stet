// How full the run is likely to be, and what each side can therefore expect.
import ./deal { Term }
import ./money { Pounds }
import ./run { Fullness, Run, Side }
import ./settlement { outcome }

// The odds rise in a straight line from the worst case to the likeliest, and then fall to the best.
pub data Forecast { worst: Fullness, likeliest: Fullness, best: Fullness }
  where worst <= likeliest <= best

// Moving one of the three pushes the others along, if they're in its way.
pub fn Forecast.with_worst(self, worst: Fullness) -> Forecast {
  Forecast { worst, likeliest: max(@likeliest, worst), best: max(@best, worst) }
}

pub fn Forecast.with_likeliest(self, likeliest: Fullness) -> Forecast {
  Forecast { worst: min(@worst, likeliest), likeliest, best: max(@best, likeliest) }
}

pub fn Forecast.with_best(self, best: Fullness) -> Forecast {
  Forecast { worst: min(@worst, best), likeliest: min(@likeliest, best), best }
}

// The relative odds of a run this full. They reach zero just outside the worst and best cases, so
// those two can still happen.
pub fn Forecast.odds(self, fullness: Fullness) -> Int {
  claim result >= 0 and (result > 0) == (@worst <= fullness <= @best)

  if fullness < @worst or fullness > @best { return 0 }
  (min(fullness, @likeliest) - @worst + 1) * (@best - max(fullness, @likeliest) + 1)
}

fn Forecast.total_odds(self) -> Int {
  var total = 0
  for fullness in @worst..=@best { total += @odds(fullness) }

  total
}

// What a side is paid on average, before its own costs, to the nearest penny.
pub fn Forecast.expected_income(self, terms: [Term], run: Run, side: Side) -> Pounds {
  sellout = run.sellout()
  var weighted: i128 = 0
  for fullness in @worst..=@best {
    paid = outcome(terms, run.costs, sellout.sales_at(fullness)).paid_to(side)
    weighted += i128(paid.units) * @odds(fullness)
  }

  total = @total_odds()
  half = if weighted < 0 { -total / 2 } else { total / 2 }
  Pounds.units(Int((weighted + half) / total))
}

// The percentage chance that the company owes money. It's rounded up, so that no risk shows as 0%.
pub fn Forecast.chance_of_debt(self, terms: [Term], run: Run) -> Int {
  sellout = run.sellout()
  var odds = 0
  for fullness in @worst..=@best {
    if outcome(terms, run.costs, sellout.sales_at(fullness)).debt() > 0 { odds += @odds(fullness) }
  }

  (odds * 100).ceil_div(@total_odds())
}
