// Each side's profit under every saved deal, from an empty house to a sellout.
//
// The lines are in an SVG of 100 by 100 that's stretched to fit. Words and dots are HTML, placed by
// the same percentages, so they keep their size and shape on any screen.
import ../axis { Axis }
import ../chart_labels { Band, place_cursor_label }
import ../desk
import ../haggling
import ../numbers { about }
import ../rules/deal { Deal, DealId, Term }
import ../rules/money { Pounds }
import ../rules/run { Run, Sales, Side }
import ../rules/settlement { outcome }
import ./loss_lines { DrawnLine, FarOffLine, LossLine, fit_loss_line }
import ./pressing { Pressable }

// `profits` has one for each percentage of the seats, from 0 to 100.
data Curve { deal: DealId, profits: List<Pounds> }

fn profit(terms: [Term], run: Run, side: Side, sales: Sales) -> Pounds {
  outcome(terms, run.costs, sales).paid_to(side) - run.costs_of(side)
}

fn curve_of(deal: Deal, run: Run, side: Side) -> Curve {
  sellout = run.sellout()
  profits = List.filled_by(101, percent => profit(deal.terms, run, side, sellout.sales_at(percent)))
  Curve { deal: deal.id, profits }
}

fn across(tickets: Int) -> F64 { F64(tickets) * 100.0 / F64(desk.sellout.tickets) }

fn svg_points(depths: [F64]) -> Text {
  var pairs = List<Text>()
  for percent, depth in depths {
    pairs.push("{across(desk.sellout.tickets_at(percent)).to_fixed(2)},{depth.to_fixed(2)}")
  }

  pairs.join(" ")
}

fn Curve.points(self, axis: Axis) -> Text {
  svg_points(@profits.map(amount => axis.depth_of(amount)))
}

pub view Charts() {
  <section class="panel" aria-label="Profit from an empty house to a sellout">
    <div class="charts">
      for side in Side.all { <Chart side={side}/> }
    </div>
    <p class="legend">
      <span class="key-even">"Breaks even"</span>
      <span class="key-debt">"Company owes money"</span>
      <span class="key-forecast">"Forecast"</span>
      if haggling.has_moved { <span class="key-before">"Before the trade"</span> }
      <span class="end">"Press or drag on a chart to settle that audience."</span>
    </p>
  </section>
}

view Chart(side: Side) {
  live curves = desk.deals.map(deal => curve_of(deal, desk.run, side))
  live before_trade = curve_of(Deal { ..desk.deal, terms: haggling.start }, desk.run, side)
  live curves_axis = Axis.covering(@before_trade.profits + @curves.flat_map(curve => curve.profits))
  live (axis, line) = fit_loss_line(@curves_axis, desk.red_lines.of(side).most_loss)
  live is_private = @line != :blank

  <figure class="chart-{side.name}">
    <figcaption>
      <h2>"{side.label}’s profit"</h2>
      <small>"after {about(desk.run.costs_of(side))} of its own costs"</small>
    </figcaption>
    <div class.private={@is_private}>
      <Drawing side={side} curves={@curves} before_trade={@before_trade} axis={@axis} line={@line}/>
    </div>
    // Even the axis would give a red line away, so paper gets a drawing that knows of none.
    if @is_private {
      <div class="on-paper">
        <Drawing side={side} curves={@curves} before_trade={@before_trade} axis={@curves_axis}/>
      </div>
    }
  </figure>
}

view Drawing(
  side: Side,
  curves: List<Curve>,
  before_trade: Curve,
  axis: Axis,
  line: LossLine = :blank,
) {
  live amount = profit(desk.deal.terms, desk.run, side, desk.sales)
  live dot = axis.depth_of(@amount)

  <Plot label="{side.label}’s profit by audience, under each saved deal">
    <Grid axis={axis}/>
    if side == :company { <DebtZone/> }
    <svg viewBox="0 0 100 100" preserveAspectRatio="none" aria-hidden="true">
      <ForecastHill/>
      if haggling.has_moved {
        <polyline class="before-trade" points={before_trade.points(axis)}/>
      }
      // The chosen deal is drawn last, so that it's on top.
      for curve in curves.sorted_by(it => it.deal == desk.deal.id) key curve.deal {
        <polyline
          class="deal-{curve.deal}"
          class.chosen={curve.deal == desk.deal.id}
          points={curve.points(axis)}
        />
      }
    </svg>
    <DrawnLine line={line} dot={@dot}/>
    <BreakEvenDot side={side} axis={axis}/>
    <Cursor side={side} axis={axis} amount={@amount} taken={line.words_band(@dot)}/>
  </Plot>
  <div class="audiences" aria-hidden="true">
    for label in ["Empty", "25%", "Half full", "75%", "Sellout"] { <span>{label}</span> }
  </div>
  <FarOffLine line={line}/>
}

view Plot(label: Str, children: view()) {
  live press = pressing.press(on.tap: pick(value), on.drag: pick(value), on.release: pick(value))

  fn pick(event: PointerEvent) {
    capacity = desk.sellout.tickets
    desk.pick_audience((event.x / event.width * F64(capacity)).round().to_int_clamped(0, capacity))
  }

  <Pressable
    press={@press}
    class="plot deal-{desk.deal.id}"
    role="img"
    aria-label={label}
    on.pointermove={@press.pointer_move(event)}
  >
    children()
  </Pressable>
}

view Grid(axis: Axis) {
  for i, tick in axis.ticks() key i {
    <div class="tick" class.zero={tick == 0} style.top="{axis.depth_of(tick)}%">
      <span>{axis.label(tick)}</span>
    </div>
  }
}

view DebtZone() {
  edge = desk.turning_points.out_of_debt else desk.sellout.tickets

  if edge > 0 {
    <div class="debt-zone" style.width="{across(edge)}%"><span>"In debt"</span></div>
  }
}

const hill_height = 16.0

view ForecastHill() {
  forecast = desk.forecast
  peak = F64(forecast.odds(forecast.likeliest))
  depths =
    List.filled_by(101, fullness => 100.0 - hill_height * F64(forecast.odds(fullness)) / peak)

  <polygon points="0,100 {svg_points(depths)} 100,100"/>
}

view BreakEvenDot(side: Side, axis: Axis) {
  needed = if side == :company {
    desk.turning_points.company_even
  } else {
    desk.turning_points.venue_even
  }

  tickets = needed else return

  // A side that's covered by an empty house never crosses the line.
  if tickets > 0 {
    <div class="even" style.left="{across(tickets)}%" style.top="{axis.depth_of(0)}%"></div>
  }
}

// Its label keeps out of what's `taken`.
view Cursor(side: Side, axis: Axis, amount: Pounds, taken: Band?) {
  owed = if side == :company {
    outcome(desk.deal.terms, desk.run.costs, desk.sales).debt()
  } else {
    0
  }

  is_flipped = across(desk.audience) < 30.0
  label = place_cursor_label(axis.depth_of(amount), is_flipped, taken)

  <div
    class="cursor"
    class.flipped={is_flipped}
    class.below={label.is_below}
    class.debt={owed > 0}
    style.left="{across(desk.audience)}%"
  >
    <div class="dot" style.top="{axis.depth_of(amount)}%"></div>
    <div class="reading" style.top="{label.from}%">
      <b>
        {about(amount)} if owed > 0 { <small>"Owes {about(owed)}"</small> }
      </b>
    </div>
  </div>
}
