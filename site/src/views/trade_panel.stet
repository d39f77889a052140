// The slider that trades the guarantee against the percentage.
import ../desk
import ../haggling
import ../numbers { about, percent, pounds }
import ../rules/deal { Term, guarantee_in, scale_in }
import ../rules/money { Amount, Pounds }
import ../rules/scale { Scale }
import ../wording { describe_steps }
import ./inputs { MoneyField }
import ./risk_figures { RiskFigures }
import ./room_for_deal { Marks, RoomForDeal }
import ./sliders { Slider }

fn expected(terms: [Term]) -> Pounds { desk.forecast.expected_income(terms, desk.run, :venue) }

live first_guarantee = guarantee_in(haggling.start)?.amount else 0
live expected_before = expected(haggling.start)
live expected_now = expected(desk.deal.terms)

pub view TradePanel() {
  <section class="panel trade" aria-label="Trade the guarantee">
    <header>
      <h2>"Trade the guarantee for a share"</h2>
      if haggling.has_moved {
        <div class="row">
          <button class="ghost small" on.click={haggling.put_back()}>"Put it back"</button>
          <button class="ghost small" on.click={haggling.keep()}>"Keep it"</button>
          <button
            class="primary small"
            disabled={not desk.can_add_deal}
            on.click={haggling.save_as_new()}
          >
            "Save as a new deal"
          </button>
        </div>
      }
    </header>
    if guarantee_in(desk.deal.terms) is some(guarantee)
        and scale_in(desk.deal.terms) is some(scale) {
      <Seesaw key={desk.deal.id} guarantee={guarantee.amount} scale={scale}/>
      <p
        class="verdict"
        class.loss={haggling.refused is not none or haggling.is_out_of_date}
        role="status"
      >
        {verdict(guarantee.amount, scale)}
      </p>
    } else {
      <p class="verdict">
        "A trade needs both a guaranteed minimum and a percentage. Add what’s missing under Terms."
      </p>
    }
    <RiskFigures/>
    <RoomForDeal/>
  </section>
}

view Seesaw(guarantee: Amount, scale: Scale) {
  <div class="seesaw">
    <label>
      "Guarantee"
      <MoneyField
        label="Guarantee to trade"
        amount={guarantee}
        widest={Pounds(haggling.notches.last())}
        on.set={haggling.offer(value)}
      />
    </label>
    <div class="beam">
      <Slider
        id="trade-slider"
        aria-label="Guarantee against percentage"
        aria-valuetext="{pounds(guarantee)} and {percent(scale.rate)}"
        most={haggling.notches.last()}
        step={haggling.notches.size}
        at={guarantee.to_int(:down)}
        on.slide={haggling.offer(Pounds(value))}
      />
      <Marks/>
      <small>"← Venue’s risk"</small>
      <small>"Company’s risk →"</small>
    </div>
    <div class="share">
      "Venue’s share"
      <strong>{percent(scale.rate)}</strong>
      <small>{describe_steps(scale).join(", ")}</small>
    </div>
  </div>
}

fn verdict(guarantee: Amount, scale: Scale) -> Text {
  (before, now) = (pounds(@expected_before), pounds(@expected_now))
  both = "{now}, against {before} with {pounds(@first_guarantee)} guaranteed"
  out_of_date = "This trade is out of date: the venue expects {both}."
  if haggling.refused is some(amount) {
    refusal = "The guarantee can’t go down to {pounds(amount)}. However far its share rose, the venue would expect less than {before}."
    if haggling.is_out_of_date { "{refusal} {out_of_date}" } else { refusal }
  } else if haggling.is_out_of_date {
    "{out_of_date} Move the guarantee to trade on the current figures."
  } else if not haggling.has_moved {
    "On the forecast, the venue expects {about(@expected_now)}. Slide the guarantee, and its share moves to hold that."
  } else if guarantee > @first_guarantee and scale.is_nothing() and now != before {
    "The share can’t go below 0%, so the venue’s expected income rises from {before} to {now}."
  } else if scale == scale_in(haggling.start) and now == before {
    "The venue still expects {now}. On this forecast the change makes no difference to it, so the share stays."
  } else {
    "The venue’s expected income holds: {both}."
  }
}
