// A chart's money axis, which always includes zero and ends on round numbers.
import ./numbers { pounds }
import ./rules/money { Amount, Pounds }

// The three numbers are whole pounds.
pub type Axis { low: Int, high: Int, step: Int } where low < high and step > 0

const most_gaps = 7

pub fn Axis.covering(amounts: [Pounds]) -> Axis {
  least = min(amounts.min() else 0, 0).units.floor_div(100)
  most = max(amounts.max() else 0, 1).units.ceil_div(100)
  step = round_step((most - least).ceil_div(most_gaps))
  Axis { low: least.floor_div(step) * step, high: most.ceil_div(step) * step, step }
}

// This axis, extended if need be to take in a loss. It's none if that would squash the curves.
pub fn Axis.taking_in(self, loss: Amount) -> Axis? {
  // The axis stays as it is down to its foot, and is extended down to twice that.
  spec pence_to_foot = -@low * 100
  claim (result is none) == (loss.units > 2 * pence_to_foot)
  claim if loss.units <= pence_to_foot { result == self }

  // Neither the loss nor anything that was on the chart falls off it.
  claim if result is some(axis) {
    axis.low * 100 <= -loss.units and axis.low <= @low and axis.high >= @high
  }

  foot = Pounds(@low)
  if -loss >= foot { return self }
  if -loss < foot * 2 { return none }
  Axis.covering([-loss, Pounds(@high)])
}

// The first of 1, 2, 5, 10, 20, 50 and so on that's large enough.
fn round_step(at_least: Int) -> Int {
  var power = 1
  loop {
    for factor in [1, 2, 5] {
      if factor * power >= at_least { return factor * power }
    }

    power *= 10
  }
}

pub fn Axis.ticks(self) -> List<Pounds> {
  List.filled_by((@high - @low) / @step + 1, i => Pounds(@low + i * @step))
}

// How far down the chart an amount is, from 0 at the top to 100 at the bottom.
pub fn Axis.depth_of(self, amount: Pounds) -> F64 {
  (F64(@high) - F64(amount)) * 100.0 / F64(@high - @low)
}

pub fn Axis.label(self, tick: Pounds) -> Text {
  if tick == 0 or @step < 1000 { return pounds(tick) }
  if @step < 1_000_000 { return "{pounds(tick.div(1000, :down))}k" }
  "{pounds(tick.div(1_000_000, :down))}m"
}
