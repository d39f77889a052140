import ../sample { sample_plan }
import ./deal { Terms }
import ./fixtures { busy_terms, commission, guarantee, numbered, recovery, small_run }
import ./run { Cost }
import ./settlement { settle }

fn risks(company: (Chance, Pounds), venue: (Chance, Pounds)) -> Risks {
  Risks {
    company: Risk { chance_of_loss: company.0, worst: company.1 },
    venue: Risk { chance_of_loss: venue.0, worst: venue.1 },
  }
}

test "each side's risk under the sample's deals" {
  expect sample_plan.deals.map(
    deal => risks_under(deal.terms, sample_plan.run, sample_plan.forecast)
  )
    == [
      risks((36, -11_246.84), (63, -1700)),
      risks((26, -7246.84), (47, -5700)),
      risks((41, -13_446.84), (0, 500)),
    ]
}

test "the worst result needn't come in the worst case, and breaking even isn't a loss" {
  // At half full the venue recovers all £5,000, and the company is left with the £500 fee.
  run = Run { ..small_run(), costs: [Cost { id: 0, name: "Room", side: :venue, amount: 5000 }] }
  forecast = Forecast { worst: 10, likeliest: 60, best: 95 }
  expect risks_under(numbered([recovery(0), commission(10)]), run, forecast)
    == risks((49, -500), (37, -4000))
}

test "a forecast with no doubt in it gives a chance of 0% or 100%" {
  // Half a house takes £5,000. The company spends £3,000, and the venue £2,500.
  certain = Forecast { worst: 50, likeliest: 50, best: 50 }
  expect risks_under(numbered([guarantee(2000)]), small_run(), certain)
    == risks((0, 0), (100, -500))
  expect risks_under(numbered([guarantee(2000.01)]), small_run(), certain)
    == risks((100, -0.01), (100, -499.99))
}

test "the least chance of a loss shows as 1%" {
  // Only an empty house loses, and its odds are 1 in 2,601.
  wide = Forecast { worst: 0, likeliest: 50, best: 100 }
  expect risks_under(numbered([guarantee(1)]), Run { ..small_run(), costs: [] }, wide)
    == risks((1, -1), (0, 1))
}

test "the figures agree with a settlement of each case" (forecast: Forecast, seed: u8) {
  (terms, run): (Terms, Run) = (busy_terms(seed), small_run())
  for (side, costs) in [(Side.company, Pounds(3000)), (Side.venue, Pounds(2500))] {
    var profits = List<Pounds>(), all_odds = 0, loss_odds = 0
    for fullness in forecast.worst..=forecast.best {
      paid = settle(terms, run.costs, run.sellout().sales(fullness * 10)).closing.paid_to(side)
      profits.push(paid - costs)
      all_odds += forecast.odds(fullness)
      if paid < costs { loss_odds += forecast.odds(fullness) }
    }

    risk = risks_under(terms, run, forecast).of(side)
    expect risk.worst == profits.min()
    expect (risk.chance_of_loss - 1) * all_odds < loss_odds * 100 <= risk.chance_of_loss * all_odds
  }
}
