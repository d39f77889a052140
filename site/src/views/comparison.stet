// A table of every saved deal's turning points and expected profits, and then its risks.
import fields
import extra/data_table
import ../desk
import ../numbers { about, percent_needed }
import ../rules/break_even { milestones }
import ../rules/deal { Deal, DealId }
import ../rules/forecast { Forecast }
import ../rules/money { Pounds }
import ../rules/run { Run, Side }
import ./deal_bar { DealName }
import ./risk_table { RiskTable }

// An audience that's never reached is one more than a sellout, so that it sorts as the largest.
data Summary {
  id: DealId,
  name: Text,
  out_of_debt: Int,
  company_even: Int,
  venue_even: Int,
  company_profit: Pounds,
  venue_profit: Pounds,
}

Summary is fields.Fields

fn summarize(deal: Deal, run: Run, forecast: Forecast) -> Summary {
  points = milestones(deal.terms, run)
  out_of_reach = run.sellout().tickets + 1
  Summary {
    id: deal.id,
    name: deal.name,
    out_of_debt: points.out_of_debt else out_of_reach,
    company_even: points.company_even else out_of_reach,
    venue_even: points.venue_even else out_of_reach,
    company_profit: expected_profit(deal, run, forecast, :company),
    venue_profit: expected_profit(deal, run, forecast, :venue),
  }
}

fn expected_profit(deal: Deal, run: Run, forecast: Forecast, side: Side) -> Pounds {
  forecast.expected_income(deal.terms, run, side) - run.costs_of(side)
}

pub view Comparison() {
  live summaries = desk.deals.map(deal => summarize(deal, desk.run, desk.forecast))
  live columns = [
    data_table.column("name", "Deal", cell_class: "wrap"),
    data_table.column("out_of_debt", "Company owes nothing"),
    data_table.column("company_even", "Company breaks even"),
    data_table.column("venue_even", "Venue breaks even"),
    data_table.column("company_profit", "Company’s expected profit"),
    data_table.column("venue_profit", "Venue’s expected profit"),
  ]
  live table = data_table.table(@summaries, summary => "{summary.id}", @columns)

  <section class="panel comparison" aria-label="The deals side by side">
    <h2>"The deals side by side"</h2>
    <data_table.Table table={@table} label="Every saved deal">
      view cell(summary, field) {
        match field {
          "name" => <button
            class="plain"
            aria-label="Open {summary.name}"
            aria-current={summary.id == desk.deal.id}
            on.click={desk.choose(summary.id)}
          >
            <DealName id={summary.id}/>
          </button>
          "out_of_debt" => <Audience tickets={summary.out_of_debt}/>
          "company_even" => <Audience tickets={summary.company_even}/>
          "venue_even" => <Audience tickets={summary.venue_even}/>
          "company_profit" => <Profit amount={summary.company_profit}/>
          else => <Profit amount={summary.venue_profit}/>
        }
      }
    </data_table.Table>
    <RiskTable/>
  </section>
}

view Audience(tickets: Int) {
  <span class="figure" class.loss={tickets > desk.sellout.tickets}>
    if tickets == 0 {
      "Always"
    } else if tickets > desk.sellout.tickets {
      "Out of reach"
    } else {
      "From {percent_needed(tickets, desk.sellout.tickets)}%"
    }
  </span>
}

view Profit(amount: Pounds) {
  <b class="figure" class.loss={amount < 0}>{about(amount)}</b>
}
