// Runs and deals with round numbers, so that a test's answers can be worked out by hand.
import random
import ./deal { Charge, Clause, Fee, Guarantee, Recovery, Term }
import ./money { Amount, Percentage, Pounds, Rate }
import ./names { Id }
import ./run { Cost, Price, Run }
import ./scale { Scale, Step }

pub const technician = 1
pub const posters = 3

// It sells 1,000 tickets at £10. The venue spends £2,500, and the company £3,000.
pub fn small_run() -> Run {
  Run {
    seats: 50,
    prices: [Price { name: "All shows", shows: 20, ticket: 10 }],
    costs: [
      Cost { id: technician, name: "Technician", side: :venue, amount: 500 },
      Cost { id: 2, name: "Rent", side: :venue, amount: 2000 },
      Cost { id: posters, name: "Posters", side: :company, amount: 400 },
      Cost { id: 4, name: "Digs", side: :company, amount: 2600 },
    ],
  }
}

// Every number in it is as large as it may be.
pub fn largest_run() -> Run {
  Run { seats: 10_000, prices: List.filled(12, Price { name: "", shows: 200, ticket: 1000 }) }
}

pub fn fee(charge: Charge) -> Clause { :fee(Fee { name: "", charge }) }

pub fn commission(rate: Rate) -> Clause {
  :fee(Fee { name: "Commission", charge: :of_takings(rate) })
}

pub fn guarantee(amount: Amount, is_on_top: Bool = false) -> Clause {
  :guarantee(Guarantee { amount, is_on_top })
}

pub fn recovery(cost: Id, cap: Amount? = none) -> Clause { :recovery(Recovery { cost, cap }) }

pub fn percentage(rate: Rate) -> Clause { :percentage(Scale { rate }) }

pub fn numbered(clauses: [Clause]) -> List<Term> {
  List.filled_by(clauses.size, i => Term { id: i, clause: clauses[i] })
}

// Every kind of term, for `small_run`, with odd figures and in any order. The ids are shuffled with
// them, as they are once terms have been dragged.
pub fn busy_terms(seed: Int) -> List<Term> {
  var dice = random.new(seed)
  step = Step {
    above: Pounds.units(dice.below(600_000)),
    rate: Percentage.units(dice.below(10_001)),
  }

  var terms = numbered([
    commission(Percentage.units(dice.below(1000))),
    :fee(Fee { name: "Royalties", charge: :of_remainder(Percentage.units(dice.below(1000))) }),
    :fee(Fee { name: "Booking", charge: :per_ticket(Pounds.units(dice.below(100))) }),
    :fee(Fee { name: "Listing", charge: :flat(Pounds.units(dice.below(50_000))) }),
    guarantee(Pounds.units(dice.below(400_000)), is_on_top: dice.below(2) == 0),
    recovery(technician, cap: Pounds.units(dice.below(70_000))),
    recovery(posters),
    :percentage(Scale { rate: Percentage.units(dice.below(10_001)), steps: [step] }),
  ])
  dice.shuffle(edit terms)
  terms
}
