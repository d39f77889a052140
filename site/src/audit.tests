// Reads a settlement off the page, and checks it as either side's bookkeeper would.
import test_tabs { BrowserTab, css }
import ./page_helpers { saved_plan, shares }
import ./rules/deal { Clause, Terms }
import ./rules/money { Pounds }
import ./rules/run { Run, Side }
import ./rules/settlement { settle }

// Its label won't do as a target, since a deal may be named "Audience" too.
pub fn audience_slider() -> Text { css(".statement input[type=range]") }

// `terms` are those of the deal that should be showing. The Terms tab has to be open.
pub fn expect_sound(tab: BrowserTab, terms: Terms, run: Run) {
  [takings, fees, venue, company] =
    shares(tab).map(text => read_money(text)) else panic("there are four figures")
  expect fees + venue + company == takings
  expect_debt_notice(tab, fees + venue - takings)
  expect_overrun(tab, :venue, run.costs_of(:venue) - venue)
  expect_overrun(tab, :company, run.costs_of(:company) - company)
  expect tab.count(css("polyline.chosen:not(.on-paper *)")) == 2

  rows = payment_rows(tab, takings)
  expect (total(rows, "Outside"), total(rows, "Venue"), total(rows, "Company"))
    == (fees, venue, company)

  // There's a row for each term, in the order that the editor shows, and then one for the balance.
  expect rows.size == terms.size + 1
  expect rows[..terms.size].map(row => row.title) == tab.texts(css(".term h3"))
  tickets = tab.value(audience_slider()).to_int() else panic("a slider holds a number")
  settlement = settle(terms, run.costs, run.sellout().sales(tickets))
  expect takings == settlement.sales.takings
  for at, term in terms {
    expect rows[at].payee == payee_under(term.clause, run)
    expect rows[at].amount == settlement.lines[at].payment.amount
  }
}

fn expect_debt_notice(tab: BrowserTab, shortfall: Pounds) {
  owed = tab.texts(css(".debt-notice strong")).map(notice => {
    figure = notice.strip_prefix("The company owes ")?.strip_suffix(".")
    read_money(figure else panic("the notice says what's owed"))
  })

  if shortfall > 0 {
    expect owed == [shortfall]
  } else {
    expect tab.count(css(".debt-notice")) == 0
  }
}

fn expect_overrun(tab: BrowserTab, side: Side, loss: Pounds) {
  told = tab.texts(css(".{side.name} .overrun")).map(words => {
    read_money(words.strip_suffix(" more than it can afford") else panic("it says by how much"))
  })

  if saved_plan(tab).red_lines.of(side).most_loss is some(most) and loss > most {
    expect told == [loss - most]
  } else {
    expect told.is_empty()
  }
}

data Row { title: Text, payee: Text, amount: Pounds }

// The rows below the takings. Each has to leave what the one above it left, less its own amount.
fn payment_rows(tab: BrowserTab, takings: Pounds) -> List<Row> {
  titles = tab.texts(css(".statement b:not(.amount)"))
  amounts = tab.texts(css(".statement .amount")).map(text => read_money(text))
  left = tab.texts(css(".statement .left")).map(text => read_money(text))
  payees = tab.texts(css(".statement .tag"))
  expect amounts[0] == takings and left[0] == takings and amounts.size == payees.size + 1
  for at in 1..amounts.size { expect left[at] == left[at - 1] - amounts[at] }

  List.filled_by(payees.size, at => Row {
    title: titles[at + 1],
    payee: payees[at],
    amount: amounts[at + 1],
  })
}

fn total(rows: [Row], payee: Str) -> Pounds {
  rows.filter(row => row.payee == payee).sum(row => row.amount)
}

fn payee_under(clause: Clause, run: Run) -> Text {
  match clause {
    :fee(_) => "Outside"
    :recovery(recovery) if run.cost(recovery.cost)?.side == :company => "Company"
    else => "Venue"
  }
}

fn read_money(text: Str) -> Pounds {
  Pounds.read(text.replace("£", "").replace(",", "").replace("−", "-")) else panic("that's money")
}
