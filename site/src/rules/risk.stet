// What each side stands to lose under a deal, over the forecast's whole percentages.
import ./deal { Term }
import ./expectation { loss_odds_below, odds_below, profit_at }
import ./forecast { Forecast }
import ./money { Pounds }
import ./run { Run, Side }
import ./settlement { outcome }

// A whole percentage.
pub type Chance = Int where 0 <= it <= 100

// `worst` is the side's lowest profit, so it's negative for a loss.
pub data Risk { chance_of_loss: Chance, worst: Pounds }

pub data Risks { company: Risk, venue: Risk }

pub fn Risks.of(self, side: Side) -> Risk {
  match side {
    :company => @company
    :venue => @venue
  }
}

pub fn risks_under(terms: [Term], run: Run, forecast: Forecast) -> Risks {
  claim every side: Side { is_risk_of(result.of(side), side, terms, run, forecast) }

  Risks {
    company: risk_to(:company, terms, run, forecast),
    venue: risk_to(:venue, terms, run, forecast),
  }
}

// The chance is the share of the odds in which the side makes a loss, rounded up. The worst result
// comes in some case, and no case is worse.
pub spec fn is_risk_of(
  risk: Risk,
  side: Side,
  terms: [Term],
  run: Run,
  forecast: Forecast,
) -> Bool {
  all_odds = odds_below(forecast, forecast.best + 1)
  loss_odds = loss_odds_below(forecast, forecast.best + 1, terms, run, side)
  (risk.chance_of_loss - 1) * all_odds < loss_odds * 100 <= risk.chance_of_loss * all_odds
    and (any fullness in forecast.worst..=forecast.best {
      profit_at(terms, run, side, fullness) == risk.worst.units
    })
    and every fullness in forecast.worst..=forecast.best {
      profit_at(terms, run, side, fullness) >= risk.worst.units
    }
}

// Every case is tried, since a fee below a recovery can make a larger audience the worse one.
fn risk_to(side: Side, terms: [Term], run: Run, forecast: Forecast) -> Risk {
  claim is_risk_of(result, side, terms, run, forecast)

  // A side is told that it can't lose just when its worst result isn't a loss.
  claim (result.chance_of_loss == 0) == (result.worst >= 0)

  (sellout, costs) = (run.sellout(), run.costs_of(side))
  var loss_odds = 0, worst: Pounds? = none
  for fullness in forecast.worst..=forecast.best {
    invariant loss_odds == loss_odds_below(forecast, fullness, terms, run, side)
    invariant (worst is none) == (fullness == forecast.worst)
    invariant if worst is some(lowest) {
      (any done in forecast.worst..fullness { profit_at(terms, run, side, done) == lowest.units })
        and every done in forecast.worst..fullness {
          profit_at(terms, run, side, done) >= lowest.units
        }
    }

    profit = outcome(terms, run.costs, sellout.sales_at(fullness)).paid_to(side) - costs
    prove profit.units == profit_at(terms, run, side, fullness)
    if profit < 0 { loss_odds += forecast.odds(fullness) }
    worst = min(worst else profit, profit)
  }

  Risk {
    chance_of_loss: (loss_odds * 100).ceil_div(forecast.total_odds()),
    worst: worst else panic("a forecast has at least one case"),
  }
}
