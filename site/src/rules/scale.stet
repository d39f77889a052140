// A stepped percentage. As with income tax, each rate applies only to the money in its own band.
import ./money { Amount, Pounds, Rate, rounded, whole_rate }

pub const max_steps = 8

pub data Step { above: Amount, rate: Rate }

pub type Steps = List<Step>
  where it.size <= max_steps and every i in 1..it.size { it[i - 1].above < it[i].above }

// `rate` applies from the first pound to the first step.
pub data Scale { rate: Rate, steps: Steps = [] }

pub fn Scale.is_nothing(self) -> Bool { @rate == 0 and @steps.all(step => step.rate == 0) }

// The venue's share of `base`. The bands are added up exactly, and then rounded once.
pub fn Scale.share_of(self, base: Pounds) -> Pounds {
  claim result.units == @exact_share(base.units)
  claim 0 <= result <= max(base, 0)

  Pounds.units(rounded(banded(@rate, @steps, max(base.units, 0)), whole_rate))
}

// The sum of each band's pence times its rate, from the top band down.
fn banded(first_rate: Rate, steps: [Step], pence: Int) -> Int {
  require pence >= 0
  claim 0 <= result <= pence * whole_rate
  claim result == exact_bands(first_rate, steps, pence)

  top = steps.last() else return pence * first_rate.units
  below = min(pence, top.above.units)
  (pence - below) * top.rate.units + banded(first_rate, steps[..steps.size - 1], below)
}

// The same sums for proofs, where they can't overflow.
pub spec fn Scale.exact_share(self, pence: Int) -> Int {
  (exact_bands(@rate, @steps, max(pence, 0)) + 5000).floor_div(10_000)
}

spec fn exact_bands(first_rate: Rate, steps: [Step], pence: Int) -> Int {
  top = steps.last() else return pence * first_rate.units
  lower = steps[..steps.size - 1]
  if pence <= top.above.units { return exact_bands(first_rate, lower, pence) }
  exact_bands(first_rate, lower, top.above.units) + (pence - top.above.units) * top.rate.units
}

// Crossing a step never hurts either side. Of any extra money, the venue gets from none to all.
pub proof fn Scale.has_no_cliff(self, less: Int, more: Int) {
  require less <= more
  claim 0 <= @exact_share(more) - @exact_share(less) <= more - less

  bands_have_no_cliff(@rate, @steps, max(less, 0), max(more, 0))
}

proof fn bands_have_no_cliff(first_rate: Rate, steps: [Step], less: Int, more: Int) {
  require less <= more
  claim 0
    <= exact_bands(first_rate, steps, more) - exact_bands(first_rate, steps, less)
    <= (more - less) * whole_rate

  top = steps.last() else return
  edge = top.above.units
  bands_have_no_cliff(first_rate, steps[..steps.size - 1], min(less, edge), min(more, edge))
}

// With the same thresholds, higher rates never give the venue less.
pub proof fn Scale.takes_no_more_than(self, other: Scale, pence: Int) {
  require @rate <= other.rate and are_no_higher(@steps, other.steps)
  claim @exact_share(pence) <= other.exact_share(pence)

  bands_take_no_more(@rate, @steps, other.rate, other.steps, max(pence, 0))
}

spec fn are_no_higher(low: [Step], high: [Step]) -> Bool {
  low.size == high.size
    and every i, step in low { step.above == high[i].above and step.rate <= high[i].rate }
}

proof fn bands_take_no_more(
  low_rate: Rate,
  low: [Step],
  high_rate: Rate,
  high: [Step],
  pence: Int,
) {
  require low_rate <= high_rate and are_no_higher(low, high) and pence >= 0
  claim exact_bands(low_rate, low, pence) <= exact_bands(high_rate, high, pence)

  top = low.last() else return
  last = low.size - 1
  bands_take_no_more(low_rate, low[..last], high_rate, high[..last], min(pence, top.above.units))
}
