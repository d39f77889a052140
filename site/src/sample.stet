// The negotiation that a first visit opens with. Its show and its figures are made up.
import ./rules/deal { Clause, Deal, Fee, Guarantee, Recovery, Term }
import ./rules/forecast { Forecast }
import ./rules/plan { Plan }
import ./rules/run { Cost, Discount, Price, Run }
import ./rules/scale { Scale, Step }

const technician = 2
const marketing = 5

const sample_run = Run {
  title: "The Last Tram to Leith (a sample)",
  seats: 120,
  prices: [
    Price { name: "Previews", shows: 3, ticket: 9 },
    Price { name: "Weekdays", shows: 13, ticket: 14 },
    Price { name: "Weekends", shows: 8, ticket: 16 },
  ],
  discounts: [
    Discount { name: "Concessions", off: 15, take_up: 30 },
    Discount { name: "Two for one", off: 50, take_up: 12 },
    Discount { name: "Press and guests", off: 100, take_up: 5 },
  ],
  costs: [
    Cost { id: 0, name: "Room and build", side: :venue, amount: 5600 },
    Cost { id: 1, name: "Front of house", side: :venue, amount: 1900 },
    Cost { id: technician, name: "Technician", side: :venue, amount: 1200 },
    Cost { id: 3, name: "Accommodation", side: :company, amount: 3200 },
    Cost { id: 4, name: "Wages", side: :company, amount: 2400 },
    Cost { id: marketing, name: "Marketing", side: :company, amount: 1100 },
    Cost { id: 6, name: "Travel and set", side: :company, amount: 800 },
  ],
}

// Puts the fees that every sample deal has above its other clauses.
fn after_fees(clauses: List<Clause>) -> List<Term> {
  fees: List<Clause> = [:fee(Fee { name: "Box office commission", charge: :of_takings(4.8) })]
  all = fees + clauses
  List.filled_by(all.size, id => Term { id, clause: all[id] })
}

const venues_offer = after_fees([
  :guarantee(Guarantee { amount: 7000 }),
  :recovery(Recovery { cost: technician }),
  :percentage(Scale { rate: 40, steps: [Step { above: 20_000, rate: 30 }] }),
])

const companys_counter = after_fees([
  :guarantee(Guarantee { amount: 3000 }),
  :recovery(Recovery { cost: marketing }),
  :recovery(Recovery { cost: technician }),
  :percentage(Scale { rate: 45, steps: [Step { above: 12_000, rate: 60 }] }),
])

const flat_hire = after_fees([:guarantee(Guarantee { amount: 9200 })])

pub const sample_plan = Plan(sample_run, Forecast { worst: 10, likeliest: 60, best: 95 }, [
  Deal { id: 0, name: "Venue’s offer", terms: venues_offer },
  Deal { id: 1, name: "Company’s counter", terms: companys_counter },
  Deal { id: 2, name: "Flat hire", terms: flat_hire },
])

// A bare three-week run, for someone who wants none of the sample's figures.
pub const blank_plan = Plan(
  Run {
    title: "Untitled show",
    seats: 100,
    prices: [Price { name: "All shows", shows: 23, ticket: 12 }],
  },
  Forecast { worst: 10, likeliest: 45, best: 90 },
  [Deal { id: 0, name: "First offer", terms: [] }],
)
