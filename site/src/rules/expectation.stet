// What a forecast means, as sums over each whole percentage of the house. None of this is run.
// forecast.stet is proved to agree with it. Each sum goes from the worst case to just below `end`.
import ./contract { paid }
import ./deal { Term }
import ./forecast { Forecast }
import ./red_lines { Limits }
import ./run { Cost, Fullness, Run, Sellout, Side }

pub spec fn paid_at(
  terms: [Term],
  costs: [Cost],
  house: Sellout,
  side: Side,
  full: Fullness,
) -> Int {
  paid(terms, costs, house, side, house.tickets_at(full))
}

// The average of what the contract pays, weighed by the odds, to the nearest penny.
pub spec fn expected_pence(
  forecast: Forecast,
  terms: [Term],
  costs: [Cost],
  house: Sellout,
  side: Side,
) -> Int {
  opaque

  average_pence(
    forecast,
    weighted_pay_below(forecast, forecast.best + 1, terms, costs, house, side),
  )
}

// `pay` is the sum of each case's pence times its odds.
pub spec fn average_pence(forecast: Forecast, pay: Int) -> Int {
  odds = odds_below(forecast, forecast.best + 1)
  pence = (pay.abs() + odds / 2) / odds
  if pay < 0 { -pence } else { pence }
}

pub spec fn odds_below(forecast: Forecast, end: Int) -> Int {
  require end <= forecast.best + 1
  claim result >= 0 and (result > 0) == (end > forecast.worst)

  if end <= forecast.worst { return 0 }
  odds_below(forecast, end - 1) + forecast.odds(end - 1)
}

pub spec fn weighted_pay_below(
  forecast: Forecast,
  end: Int,
  terms: [Term],
  costs: [Cost],
  house: Sellout,
  side: Side,
) -> Int {
  require end <= forecast.best + 1

  if end <= forecast.worst { return 0 }
  weighted_pay_below(forecast, end - 1, terms, costs, house, side)
    + paid_at(terms, costs, house, side, end - 1) * forecast.odds(end - 1)
}

// The odds of just those cases in which the company owes money.
pub spec fn debt_odds_below(
  forecast: Forecast,
  end: Int,
  terms: [Term],
  costs: [Cost],
  house: Sellout,
) -> Int {
  require end <= forecast.best + 1
  claim 0 <= result <= odds_below(forecast, end)
  claim (result == 0) == every fullness in forecast.worst..end {
    paid_at(terms, costs, house, :company, fullness) >= 0
  }

  if end <= forecast.worst { return 0 }
  owes = paid_at(terms, costs, house, :company, end - 1) < 0
  debt_odds_below(forecast, end - 1, terms, costs, house)
    + if owes { forecast.odds(end - 1) } else { 0 }
}

// What a side is paid in one case, less its own costs.
pub spec fn profit_at(terms: [Term], run: Run, side: Side, full: Fullness) -> Int {
  paid_at(terms, run.costs, run.sellout(), side, full) - run.costs_of(side).units
}

// The odds of just those cases in which a side is paid less than its own costs.
pub spec fn loss_odds_below(
  forecast: Forecast,
  end: Int,
  terms: [Term],
  run: Run,
  side: Side,
) -> Int {
  require end <= forecast.best + 1
  claim 0 <= result <= odds_below(forecast, end)
  claim (result == 0)
    == every fullness in forecast.worst..end { profit_at(terms, run, side, fullness) >= 0 }

  if end <= forecast.worst { return 0 }
  loses = profit_at(terms, run, side, end - 1) < 0
  loss_odds_below(forecast, end - 1, terms, run, side)
    + if loses { forecast.odds(end - 1) } else { 0 }
}

// No case loses a side more than it can afford, and the exact odds of a loss are no more than it
// accepts.
pub spec fn keeps_within(
  limits: Limits,
  side: Side,
  terms: [Term],
  run: Run,
  forecast: Forecast,
) -> Bool {
  opaque

  end = forecast.best + 1
  can_afford = if limits.most_loss is some(most) {
    every fullness in forecast.worst..end { profit_at(terms, run, side, fullness) >= -most.units }
  } else {
    true
  }

  accepts = if limits.most_chance is some(most) {
    loss_odds_below(forecast, end, terms, run, side) * 100 <= most * odds_below(forecast, end)
  } else {
    true
  }

  can_afford and accepts
}

// Nobody is told to expect more than any case would pay them, or less.
pub proof fn expectation_is_in_range(
  forecast: Forecast,
  terms: [Term],
  costs: [Cost],
  house: Sellout,
  side: Side,
  least: Int,
  most: Int,
) {
  require every fullness in forecast.worst..=forecast.best {
    least <= paid_at(terms, costs, house, side, fullness) <= most
  }

  claim least <= expected_pence(forecast, terms, costs, house, side) <= most

  prove every end in forecast.worst..=forecast.best + 1 {
    least * odds_below(forecast, end)
      <= weighted_pay_below(forecast, end, terms, costs, house, side)
      <= most * odds_below(forecast, end)
  }
}
