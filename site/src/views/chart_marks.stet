// What's drawn on a chart, apart from its red line.
//
// The lines are in an SVG of 100 by 100 that's stretched to fit. Words and dots are HTML, placed by
// the same percentages, so they keep their size and shape on any screen.
import ../axis { Axis }
import ../chart_labels { Band, place_cursor_label }
import ../curves { Curve }
import ../desk
import ../haggling
import ../numbers { about }
import ../rules/money { Pounds }
import ../rules/run { Side }
import ../rules/settlement { outcome }
import ./plot { across }

pub view Grid(axis: Axis) {
  for i, tick in axis.ticks() key i {
    <div class="tick" class.zero={tick == 0} style.top="{axis.depth_of(tick)}%">
      <span>{axis.label(tick)}</span>
    </div>
  }
}

pub view DebtZone() {
  edge = desk.turning_points.out_of_debt else desk.sellout.tickets

  if edge > 0 {
    <div class="debt-zone" style.width="{across(edge)}%"><span>"In debt"</span></div>
  }
}

fn svg_points(depths: [F64]) -> Text {
  var pairs = List<Text>()
  for percent, depth in depths {
    pairs.push("{across(desk.sellout.tickets_at(percent)).to_fixed(2)},{depth.to_fixed(2)}")
  }

  pairs.join(" ")
}

fn points_of(curve: Curve, axis: Axis) -> Text {
  svg_points(curve.profits.map(amount => axis.depth_of(amount)))
}

pub view Curves(curves: List<Curve>, before_trade: Curve, axis: Axis) {
  <svg viewBox="0 0 100 100" preserveAspectRatio="none" aria-hidden="true">
    <ForecastHill/>
    if haggling.has_moved {
      <polyline class="before-trade" points={points_of(before_trade, axis)}/>
    }
    // The chosen deal is drawn last, so that it's on top.
    for curve in curves.sorted_by(it => it.deal == desk.deal.id) key curve.deal {
      <polyline
        class="deal-{curve.deal}"
        class.chosen={curve.deal == desk.deal.id}
        points={points_of(curve, axis)}
      />
    }
  </svg>
}

const hill_height = 16.0

view ForecastHill() {
  forecast = desk.forecast
  peak = F64(forecast.odds(forecast.likeliest))
  depths =
    List.filled_by(101, fullness => 100.0 - hill_height * F64(forecast.odds(fullness)) / peak)

  <polygon points="0,100 {svg_points(depths)} 100,100"/>
}

pub view BreakEvenDot(side: Side, axis: Axis) {
  needed = if side == :company {
    desk.turning_points.company_even
  } else {
    desk.turning_points.venue_even
  }

  tickets = needed else return

  // A side that's covered by an empty house never crosses the line.
  if tickets > 0 {
    <div class="even" style.left="{across(tickets)}%" style.top="{axis.depth_of(0)}%"></div>
  }
}

// Its label keeps out of what's `taken`.
pub view Cursor(side: Side, axis: Axis, amount: Pounds, taken: Band?) {
  owed = if side == :company {
    outcome(desk.deal.terms, desk.run.costs, desk.sales).debt()
  } else {
    0
  }

  is_flipped = across(desk.audience) < 30.0
  label = place_cursor_label(axis.depth_of(amount), is_flipped, taken)

  <div
    class="cursor"
    class.flipped={is_flipped}
    class.below={label.is_below}
    class.debt={owed > 0}
    style.left="{across(desk.audience)}%"
  >
    <div class="dot" style.top="{axis.depth_of(amount)}%"></div>
    <div class="reading" style.top="{label.from}%">
      <b>
        {about(amount)} if owed > 0 { <small>"Owes {about(owed)}"</small> }
      </b>
    </div>
  </div>
}
