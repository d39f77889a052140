// A stepped percentage. As with income tax, each rate applies only to the money in its own band.
import ./money { Amount, Pounds, Rate, rounded, whole_rate }

pub data Step { above: Amount, rate: Rate }

pub type Steps = List<Step>
  where it.size <= 8 and every i in 1..it.size { it[i - 1].above < it[i].above }

// `rate` applies from the first pound to the first step.
pub data Scale { rate: Rate, steps: Steps = [] }

// The venue's share of `base`. The bands are added up exactly, and then rounded once.
pub fn Scale.share_of(self, base: Pounds) -> Pounds {
  claim 0 <= result <= max(base, 0)

  var rest = max(base.units, 0), total = 0
  for step in reverse @steps {
    band = max(rest - step.above.units, 0)
    total += band * step.rate.units
    rest -= band
  }

  Pounds.units(rounded(total + rest * @rate.units, whole_rate))
}
