import ../sample { sample_plan }
import ./deal { Deal }
import ./fixtures { busy_terms, guarantee, numbered, percentage, small_run }
import ./notches { notches_for }
import ./plan { Plan }
import ./red_lines { Limits }
import ./run { Cost, Price, Side }
import ./settlement { settle }

fn trials_of(start: Terms, run: Run, forecast: Forecast) -> Trials {
  Search { start, run, forecast, notches: notches_for(start, run, forecast) }.trials()
}

fn sample_trials(forecast: Forecast = sample_plan.forecast) -> Trials {
  trials_of(sample_plan.deals[0].terms, sample_plan.run, forecast)
}

fn most_losses(company: Amount?, venue: Amount?) -> RedLines {
  RedLines { company: Limits { most_loss: company }, venue: Limits { most_loss: venue } }
}

fn ends(trials: Trials, lines: RedLines) -> List<(Amount, Amount)> {
  stretches(trials, lines).map(stretch => (stretch.low, stretch.high))
}

test "a stretch takes in a guarantee that's exactly on a line" {
  trials = sample_trials()
  expect ends(trials, most_losses(9000, 5000)) == [(3700, 4750)]
  expect ends(trials, most_losses(9000, 4999.99)) == [(3750, 4750)]
  expect nearest_that_suits(trials, most_losses(9000, 5000), 7000) == 4750
}

test "there may be two stretches, and the lower of two guarantees as near is chosen" {
  (trials, lines) = (sample_trials(), RedLines { venue: Limits { most_chance: 50 } })
  expect ends(trials, lines) == [(0, 5550), (7500, 7750)]
  from: List<Amount> = [7000, 6525.01, 6525, 9000]
  expect from.filter_map(amount => nearest_that_suits(trials, lines, amount))
    == [7500, 7500, 5550, 7750]
}

test "or none, though each side has its own" {
  (trials, lines) = (sample_trials(), most_losses(7000, 4000))
  expect ends(trials, lines) == [] and nearest_that_suits(trials, lines, 7000) is none
  expect ends(trials, lines.only(:company)) == [(0, 1550)]
  expect ends(trials, lines.only(:venue)) == [(4700, 7750)]
  expect ends(sample_trials(forecast: sample_plan.forecast.with_worst(20)), lines) == [(3500, 4800)]
}

test "a trade that's refused doesn't suit, and a long slider is tried to its last notch" {
  run = Run {
    seats: 200,
    prices: [Price { name: "All shows", shows: 20, ticket: 10 }],
    costs: [Cost { id: 0, name: "Digs", side: :company, amount: 5000 }],
  }

  forecast = Forecast { worst: 10, likeliest: 30, best: 60 }
  trials = trials_of(numbered([guarantee(14_050), percentage(50)]), run, forecast)
  expect ends(trials, most_losses(13_050, none)) == [(10_900, 12_000)]
  expect ends(trials, most_losses(15_050, none)) == [(10_900, 14_050)]
}

// Makes the move and settles each case. It suits if it isn't refused, no case loses more than a
// side can afford, and neither side's chance of a loss is above its line.
fn suits_by_hand(plan: Plan, amount: Amount, lines: RedLines) -> Bool {
  var moved = copy plan
  if not moved.trade(plan.deals[0], amount) { return false }
  for (side, limits) in [(Side.company, lines.company), (Side.venue, lines.venue)] {
    var all_odds = 0, loss_odds = 0
    for fullness in plan.forecast.worst..=plan.forecast.best {
      closing =
        settle(moved.deals[0].terms, plan.run.costs, plan.run.sellout().sales_at(fullness)).closing
      loss = plan.run.costs_of(side) - closing.paid_to(side)
      if limits.most_loss is some(most) and loss > most { return false }
      all_odds += plan.forecast.odds(fullness)
      if loss > 0 { loss_odds += plan.forecast.odds(fullness) }
    }

    if limits.most_chance is some(most) and loss_odds * 100 > most * all_odds { return false }
  }

  true
}

test "in mid-trade on any deal, a guarantee is in a stretch just when a move to it would suit" {
  set_time_limit(2m)
  seed = each(0..24)
  deal = Deal { id: 0, name: "Busy", terms: busy_terms(seed) }
  var plan = Plan(small_run(), Forecast { worst: 20 + seed, likeliest: 60, best: 80 }, [deal])
  _ = plan.trade(deal, 2000)
  trials = trials_of(plan.starting_terms(plan.deals[0]), plan.run, plan.forecast)

  // Each line is where some trial puts it, so that it falls within the slider.
  made = trials.filter_map(trial => trial.risks)
  (low, high) = (made[made.size / 4], made[made.size * 3 / 4])
  lines = RedLines {
    company: Limits { most_loss: max(-high.company.worst, 0) },
    venue: Limits { most_chance: low.venue.chance_of_loss },
  }

  found = stretches(trials, lines)
  for trial in trials {
    expect found.any(stretch => stretch.low <= trial.guarantee <= stretch.high)
      == suits_by_hand(plan, trial.guarantee, lines)
  }
}
