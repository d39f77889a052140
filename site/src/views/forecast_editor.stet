// Where the two sides say how full they think the run will be.
import ../desk
import ../numbers { about, ticket_count }
import ../rules/forecast { Forecast }
import ../rules/run { Fullness, Side }
import ./sliders { Slider }

pub view ForecastEditor() {
  live guess = desk.current.forecast

  fn expected(side: Side) -> Text {
    about(@guess.expected_income(desk.deal.terms, desk.run, side))
  }

  <p class="hint">
    "How full will the run be, on average? Expected income weighs every audience from the worst case to the best, and gives most weight to the likeliest."
  </p>
  <Case
    label="Worst case"
    fullness={@guess.worst}
    on.slide={save(@guess.with_worst(value), "worst")}
  />
  <Case
    label="Likeliest"
    fullness={@guess.likeliest}
    on.slide={save(@guess.with_likeliest(value), "likeliest")}
  />
  <Case label="Best case" fullness={@guess.best} on.slide={save(@guess.with_best(value), "best")}/>
  if desk.has_figures {
    <p class="summary">
      "Under this deal the venue can expect {expected(:venue)} and the company {expected(:company)}, before their own costs."
    </p>
  }
}

fn save(forecast: Forecast, slider: Text) {
  desk.change(plan => plan.forecast = forecast, slider: slider)
}

view Case(label: Str, fullness: Fullness, on.slide: Fullness) {
  <label>
    <span class="row">
      {label}
      <span class="end case">
        "{fullness}% full · {ticket_count(desk.sellout.tickets_at(fullness))}"
      </span>
    </span>
    <Slider aria-label={label} at={fullness} most={100} on.slide={on.slide(value)}/>
  </label>
}
