// The table of a settlement, from the tickets' face value down to the company's balance.
import fields
import extra/data_table
import ../desk
import ../numbers { exact }
import ../rules/deal { max_terms }
import ../rules/ledger { Account, Ledger }
import ../rules/money { Pounds }
import ../rules/run { Run }
import ../rules/settlement { Settlement }
import ../wording { explain, explain_shortfall, title_of }

table Payee | label: Str {
  fees      | "Outside"
  venue     | "Venue"
  company   | "Company"
}

table payee_of(account: Account) -> Payee {
  :fees                  => :fees
  :rent or :venue_extras => :venue
  :company_costs         => :company
}

data Entry {
  id: Text,
  item: Text,
  working: Text = "",
  payee: Payee? = none,
  amount: Pounds,
  left: Pounds,
}

Entry is fields.Fields

fn entries(settlement: Settlement, run: Run) -> List<Entry> {
  var rows: List<Entry> = [opening_entry(settlement, run)]
  for at, line in settlement.lines {
    rows.push(Entry {
      id: "{line.term.id}",
      item: "{at + 1}. {title_of(line.term.clause, run)}",
      working: explain(line, run, settlement.sales),
      payee: payee_of(line.payment.account),
      amount: line.payment.amount,
      left: line.opening.after(line.payment).pot,
    })
  }

  rows.push(closing_entry(settlement.closing))
  rows
}

fn opening_entry(settlement: Settlement, run: Run) -> Entry {
  (sellout, takings) = (run.sellout(), settlement.sales.takings)
  face_value = sellout.scaled(sellout.face_value, settlement.sales.tickets)
  Entry {
    id: "opening",
    item: "Box office takings",
    working: "{exact(face_value)} at full price, less {exact(face_value - takings)} of discounts",
    amount: takings,
    left: takings,
  }
}

fn closing_entry(closing: Ledger) -> Entry {
  pot = closing.pot
  item = if pot < 0 { "Shortfall, charged to the company" } else { "The rest, to the company" }
  Entry {
    id: "closing",
    item,
    working: explain_shortfall(closing),
    payee: :company,
    amount: pot,
    left: 0,
  }
}

// A page has room for every term, and the opening and closing rows.
const one_page = data_table.Query { page_size: max_terms + 2 }

pub view StatementLines(settlement: Settlement) {
  live columns = [
    data_table.column("item", "Item", sortable: false, cell_class: "wrap"),
    data_table.column("payee", "To", sortable: false),
    data_table.column("amount", "Amount", sortable: false),
    data_table.column("left", "Left", sortable: false),
  ]
  live table =
    data_table.table(entries(settlement, desk.run), entry => entry.id, @columns, query: one_page)

  <data_table.Table table={@table} label="Settlement lines">
    view cell(entry, field) {
      match field {
        "item" => {
          <b>{entry.item}</b>
          if entry.working != "" { <small class="working">{entry.working}</small> }
        }
        "payee" => if entry.payee is some(payee) {
          <span class="tag {payee.name}">{payee.label}</span>
        }
        "amount" => <b class="amount" class.loss={entry.amount < 0}>{exact(entry.amount)}</b>
        else => <span class="left" class.loss={entry.left < 0}>{exact(entry.left)}</span>
      }
    }
  </data_table.Table>
}
