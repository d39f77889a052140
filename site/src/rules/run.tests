import ./fixtures { largest_run, small_run }

test "a sellout counts each price for its own shows, less the discounts" {
  run = Run {
    seats: 100,
    prices: [
      Price { name: "Previews", shows: 2, ticket: 5 },
      Price { name: "The rest", shows: 8, ticket: 12.50 },
    ],
    discounts: [
      Discount { name: "Concessions", off: 20, take_up: 25 },
      Discount { name: "Press", off: 100, take_up: 3 },
    ],
  }

  // The discounts take 5% and 3% off £11,000.
  expect run.sellout() == Sellout { tickets: 1000, face_value: 11_000, takings: 10_120 }
  expect run.sellout().sales(333).takings == 3369.96
}

test "takings run from nothing to a sellout's, and never pass the face value" (run: Run) {
  sellout = run.sellout()
  expect sellout.sales(0).takings == 0
  expect sellout.sales(sellout.tickets).takings == sellout.takings
  expect sellout.takings <= sellout.face_value
}

test "the largest run doesn't overflow" {
  run = Run { ..largest_run(), discounts: [Discount { name: "", off: 99.99, take_up: 100 }] }
  expect run.sellout().sales(23_999_999).takings == 2_399_999.90
  expect largest_run().sellout().sales(23_999_999).takings == 23_999_999_000
}

test "discounts can't cover more than all the tickets" {
  half = Discount { name: "", off: 10, take_up: 50 }
  expect Discounts.of([half, half]) is not none
  expect Discounts.of([half, Discount { ..half, take_up: 50.01 }]) is none
}

expect small_run().costs_of(:venue) == 2500
expect small_run().costs_of(:company) == 3000
