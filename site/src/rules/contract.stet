// What a deal means, written as a contract would put it, in pence that can't overflow. None of this
// is run. The settlement is proved to agree with it, and the lemmas reason about it.
import ./deal { Charge, Clause, Recovery, Term }
import ./ledger { Ledger }
import ./run { Cost, Sales, Sellout, Side }

pub spec data Books { pot: Int, fees: Int, rent: Int, venue_extras: Int, company_costs: Int }

pub spec fn books_of(ledger: Ledger) -> Books {
  Books {
    pot: ledger.pot.units,
    fees: ledger.fees.units,
    rent: ledger.rent.units,
    venue_extras: ledger.venue_extras.units,
    company_costs: ledger.company_costs.units,
  }
}

// What a side ends up with if this many tickets are sold. It's negative if the company owes money.
pub spec fn paid(terms: [Term], costs: [Cost], sellout: Sellout, side: Side, tickets: Int) -> Int {
  require 0 <= tickets <= sellout.tickets

  sales = sellout.sales(tickets)
  books = in_order(terms, costs, sales, sales.takings.units)
  if side == :venue { books.rent + books.venue_extras } else { books.company_costs + books.pot }
}

// The books once each term has paid out of `pot`, from the first to the last.
pub spec fn in_order(terms: [Term], costs: [Cost], sales: Sales, pot: Int) -> Books {
  last = terms.last() else return Books { pot, fees: 0, rent: 0, venue_extras: 0, company_costs: 0 }
  after_term(in_order(terms[..terms.size - 1], costs, sales, pot), last.clause, costs, sales)
}

pub spec fn after_term(books: Books, clause: Clause, costs: [Cost], sales: Sales) -> Books {
  match clause {
    :fee(fee) => after_fee(books, fee.charge, sales)
    :guarantee(guarantee) if guarantee.is_on_top => with_venue_extra(books, guarantee.amount.units)
    :guarantee(guarantee) => with_rent_of_at_least(books, guarantee.amount.units)
    :recovery(recovery) => after_recovery(books, recovery, costs)
    :percentage(scale) => with_rent_of_at_least(books, scale.exact_share(books.pot + books.rent))
  }
}

spec fn after_fee(books: Books, charge: Charge, sales: Sales) -> Books {
  due = match charge {
    :of_takings(rate) => nearest_penny(sales.takings.units * rate.units)
    :of_remainder(rate) => nearest_penny(max(books.pot, 0) * rate.units)
    :per_ticket(amount) => amount.units * sales.tickets
    :flat(amount) => amount.units
  }

  Books { ..books, pot: books.pot - due, fees: books.fees + due }
}

spec fn nearest_penny(ten_thousandths: Int) -> Int { (ten_thousandths + 5000) / 10_000 }

spec fn after_recovery(books: Books, recovery: Recovery, costs: [Cost]) -> Books {
  cost = costs.first_where(cost => cost.id == recovery.cost) else return books
  limit = if recovery.cap is some(cap) and cap < cost.amount {
    cap.units
  } else {
    cost.amount.units
  }

  due = max(0, min(books.pot, limit))
  if cost.side == :venue { return with_venue_extra(books, due) }
  Books { ..books, pot: books.pot - due, company_costs: books.company_costs + due }
}

spec fn with_venue_extra(books: Books, due: Int) -> Books {
  Books { ..books, pot: books.pot - due, venue_extras: books.venue_extras + due }
}

spec fn with_rent_of_at_least(books: Books, rent: Int) -> Books {
  if books.rent >= rent {
    books
  } else {
    Books { ..books, pot: books.pot + books.rent - rent, rent }
  }
}
