// A sample settlement of the chosen deal, for the chosen audience.
import icons { Icon }
import ../desk
import ../numbers { exact, percent_full, ticket_count }
import ../rules/ledger { Ledger }
import ../rules/money { Pounds }
import ../rules/run { Side }
import ../rules/settlement { settle }
import ./inputs { CountField }
import ./sliders { Slider }
import ./statement_lines { StatementLines }

pub view Statement() {
  live settlement = settle(desk.deal.terms, desk.run.costs, desk.sales)
  live fullness = percent_full(desk.audience, desk.sellout.tickets)

  <section class="panel statement" aria-label="Sample settlement">
    <header>
      <hgroup>
        <h2>"Sample settlement"</h2>
        <p>"{desk.deal.name} · {ticket_count(desk.audience)} · {@fullness}% full"</p>
      </hgroup>
      <div class="row controls">
        <label>
          "Tickets sold"
          <CountField
            label="Tickets sold"
            count={desk.audience}
            least={0}
            most={desk.sellout.tickets}
            on.set={desk.pick_audience(value)}
          />
        </label>
        <button class="ghost" on.click={Window.print()}><Icon name={icons.printer}/>"Print"</button>
      </div>
    </header>
    <Slider
      aria-label="Audience"
      aria-valuetext={ticket_count(desk.audience)}
      most={desk.sellout.tickets}
      at={desk.audience}
      on.slide={desk.pick_audience(value)}
    />
    <Shares closing={@settlement.closing} takings={desk.sales.takings}/>
    if @settlement.closing.debt() > 0 { <Debt closing={@settlement.closing}/> }
    <StatementLines settlement={@settlement}/>
  </section>
}

view Shares(closing: Ledger, takings: Pounds) {
  <dl class="shares">
    <div class="takings"><dt>"Takings"</dt><dd>{exact(takings)}</dd></div>
    <div class="fees"><dt>"Outside fees"</dt><dd>{exact(closing.fees)}</dd></div>
    <Share side={:venue} paid={closing.venue()}/>
    <Share side={:company} paid={closing.company()}/>
  </dl>
}

view Share(side: Side, paid: Pounds) {
  live profit = paid - desk.run.costs_of(side)
  live overrun = desk.red_lines.overrun(side, desk.deal.terms, desk.run, desk.audience)

  <div class={side.name} class.debt={paid < 0}>
    <dt>{side.label}</dt>
    <dd>{exact(paid)}</dd>
    <dd class="after-costs" class.loss={@profit < 0}>
      "{exact(@profit.abs())} {if @profit < 0 { "loss" } else { "profit" }} after costs"
    </dd>
    if @overrun is some(over) {
      <dd class="overrun loss private">"{exact(over)} more than it can afford"</dd>
    }
  </div>
}

view Debt(closing: Ledger) {
  <p class="debt-notice" role="status">
    <Icon name={icons.triangle_alert}/>
    <span>
      <strong>"The company owes {exact(closing.debt())}."</strong>
      " It’s paid nothing, and has to find this as well as its own costs."
    </span>
  </p>
}
