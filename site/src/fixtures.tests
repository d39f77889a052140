// Runs and deals with round numbers, so that a test's answers can be worked out by hand.
import ./run { Cost, Price, Run }

pub const technician = 1
pub const posters = 3

// It sells 1,000 tickets at £10. The venue spends £2,500, and the company £3,000.
pub fn small_run() -> Run {
  Run {
    seats: 50,
    prices: [Price { name: "All shows", shows: 20, ticket: 10 }],
    costs: [
      Cost { id: technician, name: "Technician", side: :venue, amount: 500 },
      Cost { id: 2, name: "Rent", side: :venue, amount: 2000 },
      Cost { id: posters, name: "Posters", side: :company, amount: 400 },
      Cost { id: 4, name: "Digs", side: :company, amount: 2600 },
    ],
  }
}

// Every number in it is as large as it may be.
pub fn largest_run() -> Run {
  Run { seats: 10_000, prices: List.filled(12, Price { name: "", shows: 200, ticket: 1000 }) }
}
