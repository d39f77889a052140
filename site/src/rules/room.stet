// Room for a deal: the guarantees that could be traded to without crossing a red line.
import ./deal { Term, Terms }
import ./expectation { keeps_within }
import ./forecast { Forecast }
import ./money { Amount }
import ./notches { Notches }
import ./red_lines { Limits, RedLines }
import ./risk { Risk, Risks, is_risk_of, risks_under }
import ./run { Run, Side }
import ./trade { traded }

// What sliding to a guarantee would give. `risks` is none if that trade is refused.
pub data Trial { guarantee: Amount, risks: Risks? }

pub type Trials = List<Trial>
  where every i in 0..it.size {
    every j in 0..i { it[j].guarantee < it[i].guarantee }
  }

// All that the trials depend on. That leaves out the red lines and where the slider is, so that
// neither makes the search begin again.
pub data Search { start: Terms, run: Run, forecast: Forecast, notches: Notches }

// Every guarantee is tried, since a side's risk can rise, fall and rise again along the slider.
pub fn Search.trials(self) -> Trials {
  claim result.map(trial => trial.guarantee) == @notches.tried()
  claim every trial in result { @gives(trial) }

  @notches.tried().map(guarantee => @trial(guarantee))
}

// The trial is of the very trade that `Plan.trade` would make.
spec fn Search.gives(self, trial: Trial) -> Bool {
  terms = traded(@start, trial.guarantee, @run, @forecast) else return trial.risks is none
  trial.risks is some(risks)
    and every side: Side { is_risk_of(risks.of(side), side, terms, @run, @forecast) }
}

fn Search.trial(self, guarantee: Amount) -> Trial {
  claim result.guarantee == guarantee and @gives(result)

  terms = traded(@start, guarantee, @run, @forecast) else return Trial { guarantee, risks: none }
  Trial { guarantee, risks: risks_under(terms, @run, @forecast) }
}

fn Trial.suits(self, lines: RedLines) -> Bool {
  @risks is some(risks) and lines.crossed_by(risks).is_empty()
}

// Both ends suit, and so does every guarantee that was tried between them.
pub data Stretch { low: Amount, high: Amount }

pub fn stretches(trials: Trials, lines: RedLines) -> List<Stretch> {
  // A guarantee that was tried is in a stretch just when it suits.
  claim every trial in trials {
    trial.suits(lines) == any stretch in result { stretch.low <= trial.guarantee <= stretch.high }
  }

  // A stretch goes no further than what was tried.
  claim every stretch in result {
    stretch.low <= stretch.high
      and (any trial in trials { trial.guarantee == stretch.low })
      and (any trial in trials { trial.guarantee == stretch.high })
  }

  // They're in order, and one only ends where a guarantee that doesn't suit breaks it.
  claim every i in 1..result.size {
    any trial in trials {
      not trial.suits(lines) and result[i - 1].high < trial.guarantee < result[i].low
    }
  }

  var found = List<Stretch>()
  for at, trial in trials {
    invariant every stretch in found {
      stretch.low <= stretch.high
        and (any i in 0..at { trials[i].guarantee == stretch.low })
        and (any i in 0..at { trials[i].guarantee == stretch.high })
    }

    invariant if at > 0 and trials[at - 1].suits(lines) {
      found.size > 0 and found[found.size - 1].high == trials[at - 1].guarantee
    }

    // So far, the stretches cover just what suits.
    invariant every i in 0..at {
      trials[i].suits(lines)
        == any stretch in found { stretch.low <= trials[i].guarantee <= stretch.high }
    }

    if not trial.suits(lines) { continue }
    if at > 0 and trials[at - 1].suits(lines) {
      found[found.size - 1].high = trial.guarantee
    } else {
      found.push(Stretch { low: trial.guarantee, high: trial.guarantee })
    }
  }

  found
}

// Of two that are as near, it's the lower.
pub fn nearest_that_suits(trials: Trials, lines: RedLines, guarantee: Amount) -> Amount? {
  claim (result is none) == every trial in trials { not trial.suits(lines) }
  claim if result is some(found) {
    (any trial in trials { trial.guarantee == found and trial.suits(lines) })
      and every trial in trials {
        (gap, other_gap) =
          ((found.units - guarantee.units).abs(), (trial.guarantee.units - guarantee.units).abs())
        not trial.suits(lines) or gap < other_gap or (gap == other_gap and found <= trial.guarantee)
      }
  }

  var nearest: Amount? = none
  for trial in trials {
    if not trial.suits(lines) { continue }
    if nearest is some(best) and (best - guarantee).abs() <= (trial.guarantee - guarantee).abs() {
      continue
    }

    nearest = trial.guarantee
  }

  nearest
}

// From end to end, and said without the figures that are shown: a guarantee that's tried is marked
// just when its trade is accepted, and gives terms that keep both sides within their lines.
pub proof fn Search.marks_just_what_suits(self, lines: RedLines, guarantee: Amount) {
  require @notches.tried().has(guarantee)

  spec is_marked = any stretch in stretches(@trials(), lines) {
    stretch.low <= guarantee <= stretch.high
  }

  claim is_marked
    == (traded(@start, guarantee, @run, @forecast) is some(terms)
      and every side: Side { keeps_within(lines.of(side), side, terms, @run, @forecast) })

  found = @trials()
  at = @notches.tried().find(guarantee) else return
  prove found[at].guarantee == guarantee and @gives(found[at])
  terms = traded(@start, guarantee, @run, @forecast) else return
  risks = found[at].risks else return
  figures_tell(risks.company, lines.company, :company, terms, @run, @forecast)
  figures_tell(risks.venue, lines.venue, :venue, terms, @run, @forecast)
}

// Rounding the chance up never changes which side of a whole percentage it's on.
proof fn figures_tell(
  risk: Risk,
  limits: Limits,
  side: Side,
  terms: [Term],
  run: Run,
  forecast: Forecast,
) {
  require is_risk_of(risk, side, terms, run, forecast)
  claim keeps_within(limits, side, terms, run, forecast)
    == ((if limits.most_loss is some(most) { risk.worst >= -most })
      and (if limits.most_chance is some(most) { risk.chance_of_loss <= most }))
}
