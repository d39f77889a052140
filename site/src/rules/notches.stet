// The slider's notches, and which of them are tried in the search for room for a deal.
import ./deal { Terms, guarantee_in }
import ./forecast { Forecast }
import ./money { Amount, Pounds, max_amount }
import ./run { Run }
import ./trade { guarantee_without_share }

const most_steps_tried = 200

// The slider goes from £0 in `steps` steps of `size` whole pounds.
pub data Notches { size: Int, steps: Int }
  where size > 0 and steps >= 0 and size * steps <= max_amount.units / 100

// It ends at the first notch where there's no share left to trade.
pub fn notches_for(start: Terms, run: Run, forecast: Forecast) -> Notches {
  guarantee = guarantee_in(start)?.amount else 0
  size = if max(guarantee, forecast.expected_income(start, run, :venue)) > 1000 { 50 } else { 5 }
  reach = guarantee_without_share(start, run, forecast) else max_amount
  Notches { size, steps: reach.to_int(:up).ceil_div(size) }
}

pub fn Notches.last(self) -> Int { @size * @steps }

// How many notches apart the tries are. It's the least that gets to the end in 200 steps.
pub fn Notches.stride(self) -> Int {
  claim result >= 1 and result * 200 >= @steps
  claim result == 1 or (result - 1) * 200 < @steps

  max(@steps.ceil_div(most_steps_tried), 1)
}

// A notch at each stride from £0, and then the last notch.
pub fn Notches.tried(self) -> List<Amount> {
  spec gap = @stride() * @size * 100
  claim 1 <= result.size <= 201 and result[result.size - 1].units == @last() * 100
  claim every i in 0..result.size - 1 { result[i].units == i * gap and result[i] < result[i + 1] }
  claim (result.size - 1) * gap >= @last() * 100

  stride = @stride()
  List.filled_by(@steps.ceil_div(stride) + 1, i => Pounds(min(i * stride, @steps) * @size))
}
