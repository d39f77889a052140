// Runs and deals with round numbers, so that a test's answers can be worked out by hand.
import ./deal { Clause, Fee, Guarantee, Recovery, Term }
import ./money { Amount, Rate }
import ./run { Cost, Id, Price, Run }
import ./scale { Scale }

pub const technician = 1
pub const posters = 3

// It sells 1,000 tickets at £10. The venue spends £2,500, and the company £3,000.
pub fn small_run() -> Run {
  Run {
    seats: 50,
    prices: [Price { name: "All shows", shows: 20, ticket: 10 }],
    costs: [
      Cost { id: technician, name: "Technician", side: :venue, amount: 500 },
      Cost { id: 2, name: "Rent", side: :venue, amount: 2000 },
      Cost { id: posters, name: "Posters", side: :company, amount: 400 },
      Cost { id: 4, name: "Digs", side: :company, amount: 2600 },
    ],
  }
}

// Every number in it is as large as it may be.
pub fn largest_run() -> Run {
  Run { seats: 10_000, prices: List.filled(12, Price { name: "", shows: 200, ticket: 1000 }) }
}

pub fn commission(rate: Rate) -> Clause {
  :fee(Fee { name: "Commission", charge: :of_takings(rate) })
}

pub fn guarantee(amount: Amount, is_on_top: Bool = false) -> Clause {
  :guarantee(Guarantee { amount, is_on_top })
}

pub fn recovery(cost: Id, cap: Amount? = none) -> Clause { :recovery(Recovery { cost, cap }) }

pub fn percentage(rate: Rate) -> Clause { :percentage(Scale { rate }) }

pub fn numbered(clauses: [Clause]) -> List<Term> {
  List.filled_by(clauses.size, i => Term { id: i, clause: clauses[i] })
}
