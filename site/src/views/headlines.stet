// Three ticket stubs, with the audiences at which the chosen deal turns.
import ../desk
import ../numbers { percent_needed, pounds, ticket_count }
import ../rules/run { Side }
import ../rules/settlement { outcome }

pub view Headlines() {
  <div class="headlines">
    <BreakEven side={:company} needed={desk.turning_points.company_even}/>
    <BreakEven side={:venue} needed={desk.turning_points.venue_even}/>
    <DebtRisk clear_from={desk.turning_points.out_of_debt}/>
  </div>
}

view BreakEven(side: Side, needed: Int?) {
  <div class="stub {side.name}">
    <h2>"{side.label} breaks even"</h2>
    match needed {
      none => {
        best = outcome(desk.deal.terms, desk.run.costs, desk.sellout.sales_at(100)).paid_to(side)
        <strong>"Out of reach"</strong>
        <p>"A sellout leaves it {pounds(desk.run.costs_of(side) - best)} short"</p>
      }
      some(0) => {
        <strong>"From the start"</strong>
        <p>"Even if nobody comes"</p>
      }
      some(tickets) => {
        <strong>"At {percent_needed(tickets, desk.sellout.tickets)}% full"</strong>
        <p>
          "{ticket_count(tickets)}, or {tickets.ceil_div(desk.run.shows()).with_commas()} a show"
        </p>
      }
    }
  </div>
}

view DebtRisk(clear_from: Int?) {
  live chance = desk.forecast.chance_of_debt(desk.deal.terms, desk.run)

  <div class="stub debt" class.clear={clear_from == 0}>
    <h2>"Company owes money"</h2>
    match clear_from {
      none => {
        owed = outcome(desk.deal.terms, desk.run.costs, desk.sellout.sales_at(100)).debt()
        <strong>"Even at a sellout"</strong>
        <p>"It would still owe {pounds(owed)}"</p>
      }
      some(0) => {
        <strong>"Never"</strong>
        <p>"Even if nobody comes"</p>
      }
      some(tickets) => {
        <strong>"Below {percent_needed(tickets, desk.sellout.tickets)}% full"</strong>
        <p>"Under {ticket_count(tickets)} · {@chance}% chance"</p>
      }
    }
  </div>
}
