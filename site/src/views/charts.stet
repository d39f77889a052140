// Each side's profit under every saved deal, from an empty house to a sellout.
import ../axis { Axis }
import ../curves { Curve, curve_of, profit }
import ../desk
import ../haggling
import ../numbers { about }
import ../rules/deal { Deal }
import ../rules/run { Side }
import ./chart_marks { BreakEvenDot, Cursor, Curves, DebtZone, Grid }
import ./loss_lines { DrawnLine, FarOffLine, LossLine, fit_loss_line }
import ./plot { Plot }

pub view Charts() {
  <section class="panel" aria-label="Profit from an empty house to a sellout">
    <div class="charts">
      for side in Side.all { <Chart side={side}/> }
    </div>
    <p class="legend">
      <span class="key-even">"Breaks even"</span>
      <span class="key-debt">"Company owes money"</span>
      <span class="key-forecast">"Forecast"</span>
      if haggling.has_moved { <span class="key-before">"Before the trade"</span> }
      <span class="end">"Press or drag on a chart to settle that audience."</span>
    </p>
  </section>
}

view Chart(side: Side) {
  live curves = desk.deals.map(deal => curve_of(deal, desk.run, side))
  live before_trade = curve_of(Deal { ..desk.deal, terms: haggling.start }, desk.run, side)
  live curves_axis = Axis.covering(@before_trade.profits + @curves.flat_map(curve => curve.profits))
  live (axis, line) = fit_loss_line(@curves_axis, desk.red_lines.of(side).most_loss)
  live is_private = @line != :blank

  <figure class="chart-{side.name}">
    <figcaption>
      <h2>"{side.label}’s profit"</h2>
      <small>"after {about(desk.run.costs_of(side))} of its own costs"</small>
    </figcaption>
    <div class.private={@is_private}>
      <Drawing side={side} curves={@curves} before_trade={@before_trade} axis={@axis} line={@line}/>
    </div>
    // Even the axis would give a red line away, so paper gets a drawing that knows of none.
    if @is_private {
      <div class="on-paper">
        <Drawing side={side} curves={@curves} before_trade={@before_trade} axis={@curves_axis}/>
      </div>
    }
  </figure>
}

view Drawing(
  side: Side,
  curves: List<Curve>,
  before_trade: Curve,
  axis: Axis,
  line: LossLine = :blank,
) {
  live amount = profit(desk.deal.terms, desk.run, side, desk.sales)
  live dot = axis.depth_of(@amount)

  <Plot label="{side.label}’s profit by audience, under each saved deal">
    <Grid axis={axis}/>
    if side == :company { <DebtZone/> }
    <Curves curves={curves} before_trade={before_trade} axis={axis}/>
    <DrawnLine line={line} dot={@dot}/>
    <BreakEvenDot side={side} axis={axis}/>
    <Cursor side={side} axis={axis} amount={@amount} taken={line.words_band(@dot)}/>
  </Plot>
  <FarOffLine line={line}/>
}
