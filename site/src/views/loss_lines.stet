// The red line on a side's chart, at the most that it can afford to lose.
import ../axis { Axis }
import ../chart_labels { Band, place_line_label, under_the_chart }
import ../numbers { pounds }
import ../rules/money { Amount }

// One that's drawn is `depth` down the chart. One that's far off gets a sentence under the chart.
pub type LossLine = blank | drawn(most: Amount, depth: F64) | far_off(most: Amount)

// Returns the axis to draw on too, since a line may extend the one that the curves need.
pub fn fit_loss_line(curves_axis: Axis, most_loss: Amount?) -> (Axis, LossLine) {
  most = most_loss else return (curves_axis, :blank)
  axis = curves_axis.taking_in(most) else return (curves_axis, :far_off(most))
  (axis, :drawn(most, axis.depth_of(-most)))
}

// Where its words are. Here and below, `dot` is the depth of the cursor's dot, which they avoid.
pub fn LossLine.words_band(self, dot: F64) -> Band? {
  match self {
    :blank => none
    :drawn(_, depth) => place_line_label(depth, dot).line_band()
    :far_off(_) => under_the_chart
  }
}

pub view DrawnLine(line: LossLine, dot: F64) {
  :drawn(most, depth) = line else return

  <div
    class="loss-line"
    class.over={not place_line_label(depth, dot).is_below}
    style.top="{depth}%"
  >
    <span class="affords">"Can afford to lose {pounds(most)}"</span>
  </div>
}

pub view FarOffLine(line: LossLine) {
  :far_off(most) = line else return

  <p class="affords">"Can afford to lose {pounds(most)}, below this chart"</p>
}
