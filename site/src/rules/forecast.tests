import ./deal { Fee, max_terms }
import ./fixtures {
  commission, guarantee, largest_run, numbered, percentage, recovery, small_run, technician,
}

const narrow = Forecast { worst: 49, likeliest: 50, best: 52 }

expect [48, 49, 50, 51, 52, 53].map(fullness => narrow.odds(fullness)) == [0, 3, 6, 4, 2, 0]

test "expected income weighs each audience by its odds" {
  terms = numbered([guarantee(2000), percentage(40)])

  // The venue gets £2,000 nine times in 15, £2,040 four times and £2,080 twice.
  expect narrow.expected_income(terms, small_run(), :venue) == 2021.33
  expect narrow.expected_income(terms, small_run(), :company) == 3012
}

test "a forecast with no doubt in it is just that audience" {
  certain = Forecast { worst: 0, likeliest: 0, best: 0 }
  expect certain.expected_income(numbered([guarantee(70)]), small_run(), :company) == -70
}

test "the chance of a debt is only 0% when there's none" {
  expect narrow.chance_of_debt(numbered([guarantee(4900)]), small_run()) == 0
  expect narrow.chance_of_debt(numbered([guarantee(5000)]), small_run()) == 20
  wide = Forecast { worst: 0, likeliest: 50, best: 100 }
  expect wide.chance_of_debt(numbered([guarantee(1)]), small_run()) == 1
}

test "a debt that lies between two whole percentages isn't a chance of 0%" {
  // The technician takes the first £70, which leaves the fee unpaid on 1 to 8 tickets of the 1,000.
  terms = numbered([recovery(technician, cap: 70), :fee(Fee { name: "", charge: :per_ticket(2) })])
  expect Forecast { worst: 0, likeliest: 0, best: 5 }.chance_of_debt(terms, small_run()) == 1
}

test "moving one case pushes the others along" {
  expect narrow.with_worst(51) == Forecast { worst: 51, likeliest: 51, best: 52 }
  expect narrow.with_likeliest(10) == Forecast { worst: 10, likeliest: 10, best: 52 }
  expect narrow.with_best(5) == Forecast { worst: 5, likeliest: 5, best: 5 }
}

test "the worst deal on the largest run doesn't overflow" {
  terms = numbered(List.filled(max_terms, commission(100)))
  wide = Forecast { worst: 0, likeliest: 50, best: 100 }
  expect wide.expected_income(terms, largest_run(), :company) == -948_000_000_000
}
