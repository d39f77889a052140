// Applies a deal's terms, in order, to what the box office took.
import ./contract { books_of, in_order }
import ./deal { Term, Terms }
import ./ledger { Account, Ledger, Payment }
import ./money { Pounds }
import ./run { Cost, Costs, Sales }

// What one term paid, and the ledger that the terms above it had left.
pub data Line { term: Term, opening: Ledger, payment: Payment }

pub data Settlement { sales: Sales, lines: List<Line>, closing: Ledger }

pub fn settle(terms: Terms, costs: Costs, sales: Sales) -> Settlement {
  // The venue, the company and outside fees account for every penny taken, and so do the lines.
  claim result.closing.venue() + result.closing.company() + result.closing.fees == sales.takings
  claim result.lines.sum(line => line.payment.amount.units) + result.closing.pot.units
    == sales.takings.units

  // Each of the three gets just what its own lines pay, and the company the balance too.
  claim result.closing.fees.units == paid_into(result.lines, :fees)
  claim result.closing.venue().units
    == paid_into(result.lines, :rent) + paid_into(result.lines, :venue_extras)
  claim result.closing.company().units
    == paid_into(result.lines, :company_costs) + result.closing.pot.units

  // The terms apply in order. Each is worked out from what those above it have left.
  claim books_of(result.closing) == in_order(terms, costs, sales, sales.takings.units)
  claim result.lines.size == terms.size
  claim every i, line in result.lines {
    line.term == terms[i]
      and books_of(line.opening) == in_order(terms[..i], costs, sales, sales.takings.units)
      and line.payment == line.opening.payment_for(terms[i].clause, costs, sales)
  }

  // No expense is recovered twice, or for more than it cost.
  claim every cost in costs {
    every i, line in result.lines {
      if line.term.recovers(cost.id) {
        line.payment.amount <= cost.amount
          and every j in 0..i { not result.lines[j].term.recovers(cost.id) }
      }
    }
  }

  // The company's debt is just what the others get beyond the takings.
  claim result.closing.debt()
    == max(result.closing.venue() + result.closing.fees - sales.takings, 0)

  // The venue never gets less than its guarantee, wherever that is in the order.
  claim every term in terms {
    if term.clause is :guarantee(guarantee) { result.closing.venue() >= guarantee.amount }
  }

  var ledger = Ledger { pot: sales.takings }, lines = List<Line>()
  for at, term in terms {
    invariant ledger.rent >= 0 and ledger.venue_extras >= 0
    invariant every done in terms[..at] {
      if done.clause is :guarantee(guarantee) { ledger.venue() >= guarantee.amount }
    }

    payment = ledger.payment_for(term.clause, costs, sales)
    lines.push(Line { term, opening: ledger, payment })
    ledger = ledger.after(payment)
  }

  Settlement { sales, lines, closing: ledger }
}

spec fn paid_into(lines: [Line], account: Account) -> Int {
  lines.sum(line => if line.payment.account == account { line.payment.amount.units } else { 0 })
}

// The closing ledger without its lines, for charts and searches, which need thousands of them.
pub fn pay_out(terms: [Term], costs: [Cost], sales: Sales, pot: Pounds) -> Ledger {
  claim books_of(result) == in_order(terms, costs, sales, pot.units)

  var ledger = Ledger { pot }
  for term in terms {
    ledger = ledger.after(ledger.payment_for(term.clause, costs, sales))
  }

  ledger
}

pub fn outcome(terms: [Term], costs: [Cost], sales: Sales) -> Ledger {
  claim books_of(result) == in_order(terms, costs, sales, sales.takings.units)

  pay_out(terms, costs, sales, sales.takings)
}
