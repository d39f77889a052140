// Room for a deal: the guarantees that could be traded to without crossing a red line.
import ./deal { Terms }
import ./forecast { Forecast }
import ./money { Amount }
import ./notches { Notches }
import ./red_lines { RedLines }
import ./risk { Risks, risks_under }
import ./run { Run }
import ./trade { traded }

// What sliding to a guarantee would give. `risks` is none if that trade is refused.
pub data Trial { guarantee: Amount, risks: Risks? }

pub type Trials = List<Trial>
  where every i in 0..it.size {
    every j in 0..i { it[j].guarantee < it[i].guarantee }
  }

// All that the trials depend on. That leaves out the red lines and where the slider is, so that
// neither makes the search begin again.
pub data Search { start: Terms, run: Run, forecast: Forecast, notches: Notches }

// Every guarantee is tried, since a side's risk can rise, fall and rise again along the slider.
pub fn Search.trials(self) -> Trials { @notches.tried().map(guarantee => @trial(guarantee)) }

fn Search.trial(self, guarantee: Amount) -> Trial {
  terms = traded(@start, guarantee, @run, @forecast) else return Trial { guarantee, risks: none }
  Trial { guarantee, risks: risks_under(terms, @run, @forecast) }
}

fn Trial.suits(self, lines: RedLines) -> Bool {
  @risks is some(risks) and lines.crossed_by(risks).is_empty()
}

// Both ends suit, and so does every guarantee that was tried between them.
pub data Stretch { low: Amount, high: Amount }

pub fn stretches(trials: Trials, lines: RedLines) -> List<Stretch> {
  var found = List<Stretch>()
  for at, trial in trials {
    if not trial.suits(lines) { continue }
    if at > 0 and trials[at - 1].suits(lines) {
      found[found.size - 1].high = trial.guarantee
    } else {
      found.push(Stretch { low: trial.guarantee, high: trial.guarantee })
    }
  }

  found
}

// Of two that are as near, it's the lower.
pub fn nearest_that_suits(trials: Trials, lines: RedLines, guarantee: Amount) -> Amount? {
  var nearest: Amount? = none
  for trial in trials {
    if not trial.suits(lines) { continue }
    if nearest is some(best) and (best - guarantee).abs() <= (trial.guarantee - guarantee).abs() {
      continue
    }

    nearest = trial.guarantee
  }

  nearest
}
