// What each side can live with. Being exactly on a line doesn't cross it.
import ./contract { paid }
import ./deal { Term }
import ./expectation { profit_at }
import ./forecast { Forecast }
import ./money { Amount, Pounds }
import ./risk { Chance, Risk, Risks, risks_under }
import ./run { Run, Side }
import ./settlement { outcome }

// One side's two red lines. Each is none while it's blank.
pub data Limits { most_loss: Amount? = none, most_chance: Chance? = none }

pub data RedLines { company: Limits = Limits {}, venue: Limits = Limits {} }

pub fn RedLines.of(self, side: Side) -> Limits {
  match side {
    :company => @company
    :venue => @venue
  }
}

pub fn RedLines.with_limits(self, side: Side, limits: Limits) -> RedLines {
  claim every other: Side {
    result.of(other) == if other == side { limits } else { @of(other) }
  }

  match side {
    :company => RedLines { ..self, company: limits }
    :venue => RedLines { ..self, venue: limits }
  }
}

pub fn RedLines.only(self, side: Side) -> RedLines {
  claim every other: Side {
    result.of(other) == if other == side { @of(side) } else { Limits {} }
  }

  RedLines {}.with_limits(side, @of(side))
}

pub fn RedLines.are_blank(self) -> Bool { self == RedLines {} }

pub type Crossing = loss(side: Side, most: Amount) | chance(side: Side, most: Chance)

// The company's lines come first.
pub fn RedLines.crossed_by(self, risks: Risks) -> List<Crossing> {
  claim result.is_empty() == every side: Side {
    (if @of(side).most_loss is some(most) { risks.of(side).worst >= -most })
      and (if @of(side).most_chance is some(most) { risks.of(side).chance_of_loss <= most })
  }

  claim every side: Side {
    every most: Amount {
      result.has(:loss(side, most))
        == (@of(side).most_loss == most and risks.of(side).worst < -most)
    }
  }

  claim every side: Side {
    every most: Chance {
      result.has(:chance(side, most))
        == (@of(side).most_chance == most and risks.of(side).chance_of_loss > most)
    }
  }

  @company.crossed_by(risks.company, :company) + @venue.crossed_by(risks.venue, :venue)
}

fn Limits.crossed_by(self, risk: Risk, side: Side) -> List<Crossing> {
  var crossed = List<Crossing>()
  if @most_loss is some(most) and risk.worst < -most { crossed.push(:loss(side, most)) }
  if @most_chance is some(most) and risk.chance_of_loss > most { crossed.push(:chance(side, most)) }
  crossed
}

// How much more than it can afford a side loses at this audience, if it does.
pub fn RedLines.overrun(self, side: Side, terms: [Term], run: Run, tickets: Int) -> Pounds? {
  require 0 <= tickets <= run.sellout().tickets

  spec loss = run.costs_of(side).units - paid(terms, run.costs, run.sellout(), side, tickets)
  claim (result is not none) == (@of(side).most_loss is some(most) and loss > most.units)
  claim if result is some(over) and @of(side).most_loss is some(most) {
    most.units + over.units == loss
  }

  most = try @of(side).most_loss
  income = outcome(terms, run.costs, run.sellout().sales(tickets)).paid_to(side)
  over = run.costs_of(side) - income - most
  if over > 0 { over } else { none }
}

// The page never contradicts itself. A deal is said to cross a side's line on its worst loss just
// when the settlement of some case in the forecast says that it loses more than it can afford.
pub proof fn RedLines.overruns_match_crossings(
  self,
  side: Side,
  terms: [Term],
  run: Run,
  forecast: Forecast,
) {
  spec crossings = @crossed_by(risks_under(terms, run, forecast))
  claim if @of(side).most_loss is some(most) {
    if crossings.has(:loss(side, most)) {
      any fullness in forecast.worst..=forecast.best {
        if @overrun(side, terms, run, run.sellout().tickets_at(fullness)) returns over {
          over is not none
        }
      }
    } else {
      every fullness in forecast.worst..=forecast.best {
        @overrun(side, terms, run, run.sellout().tickets_at(fullness)) is none
      }
    }
  }

  most = @of(side).most_loss else return
  prove (risks_under(terms, run, forecast).of(side).worst < -most)
    == any fullness in forecast.worst..=forecast.best {
      profit_at(terms, run, side, fullness) < -most.units
    }
}
