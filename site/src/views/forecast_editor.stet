// Where the two sides say how full they think the run will be.
import ../desk
import ../numbers { about, ticket_count }
import ../rules/forecast { Forecast }
import ../rules/run { Fullness, Side }
import ./sliders { Slider }

pub view ForecastEditor() {
  fn expected(side: Side) -> Text {
    about(desk.forecast.expected_income(desk.deal.terms, desk.run, side))
  }

  <p class="hint">
    "How full will the run be, on average? Expected income weighs every audience from the worst case to the best, and gives most weight to the likeliest."
  </p>
  <Case
    label="Worst case"
    fullness={desk.forecast.worst}
    moved={(from, to) => from.with_worst(to)}
  />
  <Case
    label="Likeliest"
    fullness={desk.forecast.likeliest}
    moved={(from, to) => from.with_likeliest(to)}
  />
  <Case label="Best case" fullness={desk.forecast.best} moved={(from, to) => from.with_best(to)}/>
  if desk.has_figures {
    <p class="summary">
      "Under this deal the venue can expect {expected(:venue)} and the company "
      // A browser may end a line after a minus sign.
      <span>{expected(:company)}</span>
      ", before their own costs."
    </p>
  }
}

view Case(label: Str, fullness: Fullness, moved: fn(Forecast, Fullness) -> Forecast) {
  // Each move of a drag is made from here, so the cases that it has pushed come back with it.
  var start = desk.forecast

  fn slide(to: Fullness) {
    // Undo, or another tab, may have changed the forecast since the last move.
    if moved(@start, fullness) != desk.forecast { @start = desk.forecast }
    next = moved(@start, to)
    desk.change(plan => plan.forecast = next, slider: label)
  }

  <label>
    <span class="row">
      {label}
      <span class="end case">
        "{fullness}% full · {ticket_count(desk.sellout.tickets_at(fullness))}"
      </span>
    </span>
    <Slider
      aria-label={label}
      at={fullness}
      most={100}
      on.begin={@start = desk.forecast}
      on.slide={slide(value)}
    />
  </label>
}
