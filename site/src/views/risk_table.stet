// The part of the comparison that gives each side's risk under every saved deal, and the red
// lines that each deal crosses.
import fields
import extra/data_table
import ../desk
import ../numbers { exact }
import ../rules/deal { Deal, DealId }
import ../rules/money { Pounds }
import ../rules/risk { Risks }
import ../wording { describe_crossings }
import ./deal_bar { DealName }

data RiskRow {
  id: DealId,
  name: Text,
  company_chance: Int,
  company_worst: Pounds,
  venue_chance: Int,
  venue_worst: Pounds,
}

RiskRow is fields.Fields

fn row_for(deal: Deal, risks: Risks) -> RiskRow {
  RiskRow {
    id: deal.id,
    name: deal.name,
    company_chance: risks.company.chance_of_loss,
    company_worst: risks.company.worst,
    venue_chance: risks.venue.chance_of_loss,
    venue_worst: risks.venue.worst,
  }
}

pub view RiskTable() {
  live rows = desk.deals.map(deal => row_for(deal, desk.risks_of(deal.terms)))
  live columns = [
    data_table.column("name", "Deal", cell_class: "wrap"),
    data_table.column("company_chance", "Company’s chance of a loss"),
    data_table.column("company_worst", "Company’s worst result"),
    data_table.column("venue_chance", "Venue’s chance of a loss"),
    data_table.column("venue_worst", "Venue’s worst result"),
  ]
  live table = data_table.table(@rows, row => "{row.id}", @columns)

  <div class="risk-table">
    <hgroup>
      <h3>"Each side’s risk"</h3>
      <p>"A side makes a loss when it’s paid less than its own costs, even if it owes nothing."</p>
    </hgroup>
    <data_table.Table table={@table} label="Each side’s risk under every saved deal">
      view cell(row, field) {
        match field {
          "name" => <DealName id={row.id}/>
          "company_chance" => "{row.company_chance}%"
          "company_worst" => <Worst amount={row.company_worst}/>
          "venue_chance" => "{row.venue_chance}%"
          else => <Worst amount={row.venue_worst}/>
        }
      }
    </data_table.Table>
    if not desk.red_lines.are_blank() { <CrossedLines/> }
  </div>
}

// These are kept out of the table, so that its order and its widths in print can't depend on them.
view CrossedLines() {
  <ul class="crossed-lines private" aria-label="The red lines that each deal crosses">
    for deal in desk.deals {
      crossings = desk.red_lines.crossed_by(desk.risks_of(deal.terms))
      <li><DealName id={deal.id}/>" {describe_crossings(crossings)}."</li>
    }
  </ul>
}

view Worst(amount: Pounds) {
  <b class.loss={amount < 0}>{exact(amount)}</b>
}
