// How full the run is likely to be, and what each side can therefore expect.
import ./break_even { can_owe }
import ./contract { paid }
import ./deal { Term }
import ./expectation {
  average_pence, debt_odds_below, expected_pence, odds_below, paid_at, weighted_pay_below,
}
import ./money { Pounds }
import ./run { Fullness, Cost, Run, Sellout, Side }
import ./settlement { outcome }

// The odds rise in a straight line from the worst case to the likeliest, and then fall to the best.
pub data Forecast { worst: Fullness, likeliest: Fullness, best: Fullness }
  where worst <= likeliest <= best

// Moving one of the three pushes the others along, if they're in its way.
pub fn Forecast.with_worst(self, worst: Fullness) -> Forecast {
  Forecast { worst, likeliest: max(@likeliest, worst), best: max(@best, worst) }
}

pub fn Forecast.with_likeliest(self, likeliest: Fullness) -> Forecast {
  Forecast { worst: min(@worst, likeliest), likeliest, best: max(@best, likeliest) }
}

pub fn Forecast.with_best(self, best: Fullness) -> Forecast {
  Forecast { worst: min(@worst, best), likeliest: min(@likeliest, best), best }
}

// The relative odds of a run this full. They reach zero just outside the worst and best cases, so
// those two can still happen.
pub fn Forecast.odds(self, fullness: Fullness) -> Int {
  claim result >= 0 and (result > 0) == (@worst <= fullness <= @best)

  if fullness < @worst or fullness > @best { return 0 }
  (min(fullness, @likeliest) - @worst + 1) * (@best - max(fullness, @likeliest) + 1)
}

// Each side of the peak is a straight line, down to nothing just outside the worst or the best
// case.
pub proof fn Forecast.odds_are_straight(self, fullness: Fullness) {
  spec peak = @odds(@likeliest)
  claim if @worst <= fullness <= @likeliest {
    @odds(fullness) * (@likeliest - @worst + 1) == peak * (fullness - @worst + 1)
  }

  claim if @likeliest <= fullness <= @best {
    @odds(fullness) * (@best + 1 - @likeliest) == peak * (@best + 1 - fullness)
  }
}

pub fn Forecast.total_odds(self) -> Int {
  claim result == odds_below(self, @best + 1) and result > 0

  var total = 0
  for fullness in @worst..=@best { total += @odds(fullness) }

  total
}

// What a side is paid on average, before its own costs, to the nearest penny.
pub fn Forecast.expected_income(self, terms: [Term], run: Run, side: Side) -> Pounds {
  spec house = run.sellout()
  claim result.units == expected_pence(self, terms, run.costs, house, side)

  // That's within half a penny of the exact average.
  spec all_odds = odds_below(self, @best + 1)
  spec all_pay = weighted_pay_below(self, @best + 1, terms, run.costs, house, side)
  claim (result.units * all_odds - all_pay).abs() * 2 <= all_odds

  sellout = run.sellout()
  var weighted: i128 = 0
  for fullness in @worst..=@best {
    invariant weighted == weighted_pay_below(self, fullness, terms, run.costs, house, side)

    income = outcome(terms, run.costs, sellout.sales_at(fullness)).paid_to(side)
    prove income.units == paid_at(terms, run.costs, house, side, fullness)
    weighted += i128(income.units) * @odds(fullness)
  }

  @average(weighted)
}

// `weighted` is the sum of each case's pence times its odds.
pub fn Forecast.average(self, weighted: i128) -> Pounds {
  claim result.units == average_pence(self, weighted)

  total = @total_odds()
  half = if weighted < 0 { -total / 2 } else { total / 2 }
  Pounds.units(Int((weighted + half) / total))
}

// The percentage chance that the company owes money. It's rounded up, so that no risk shows as 0%.
pub fn Forecast.chance_of_debt(self, terms: [Term], run: Run) -> Int {
  spec house = run.sellout()
  spec all_odds = odds_below(self, @best + 1)
  spec debt_odds = debt_odds_below(self, @best + 1, terms, run.costs, house)
  claim if debt_odds > 0 {
    (result - 1) * all_odds < debt_odds * 100 <= result * all_odds
  } else {
    result <= 1
  }

  // The company is never told that it's safe when an audience in the forecast leaves it owing.
  claim (result == 0) == every tickets in house.tickets_at(@worst)..=house.tickets_at(@best) {
    paid(terms, run.costs, house, :company, tickets) >= 0
  }

  claim 0 <= result <= 100

  sellout = run.sellout()
  var odds = 0
  for fullness in @worst..=@best {
    invariant odds == debt_odds_below(self, fullness, terms, run.costs, house)

    if outcome(terms, run.costs, sellout.sales_at(fullness)).debt() > 0 { odds += @odds(fullness) }
  }

  if odds > 0 { return (odds * 100).ceil_div(@total_odds()) }

  // A debt may still come and go between two whole percentages.
  (fewest, most) = (sellout.tickets_at(@worst), sellout.tickets_at(@best))
  if can_owe(terms, run.costs, sellout, fewest, most) { 1 } else { 0 }
}
