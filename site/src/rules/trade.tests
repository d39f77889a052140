import ./fixtures {
  busy_terms, commission, guarantee, largest_run, numbered, percentage, posters, recovery,
  small_run, technician,
}

const half_full = Forecast { worst: 50, likeliest: 50, best: 50 }
const wide = Forecast { worst: 10, likeliest: 40, best: 90 }

fn trade(clauses: [Clause], amount: Amount) -> List<Term>? {
  traded(numbered(clauses), amount, small_run(), half_full)
}

fn stepped(rate: Rate, above: Amount, then: Rate) -> Clause {
  :percentage(Scale { rate, steps: [Step { above, rate: then }] })
}

test "a lower guarantee raises the percentage" {
  // £3,000 is 60% of £5,000.
  expect trade([guarantee(3000), percentage(40)], 1000)
    == numbered([guarantee(1000), percentage(60)])
}

test "a higher guarantee lowers it" {
  // £1,000 and 50% of £4,000 is the same as £2,500 and 20% of £2,500.
  expect trade([guarantee(1000, is_on_top: true), percentage(50)], 2500)
    == numbered([guarantee(2500, is_on_top: true), percentage(20)])
}

test "every step moves by the same amount, until it reaches 100%" {
  expect trade([guarantee(2000), stepped(40, 1000, 20)], 0)
    == numbered([guarantee(0), stepped(56, 1000, 36)])
  expect trade([guarantee(3000), stepped(95, 1000, 20)], 0)
    == numbered([guarantee(0), stepped(100, 1000, 50)])
}

test "a guarantee that's never called on costs nothing to lower" {
  expect trade([guarantee(1500), percentage(40)], 0) == numbered([guarantee(0), percentage(40)])
}

test "a guarantee above the venue's expected income takes the percentage to nothing" {
  expect trade([guarantee(2000), percentage(40)], 2024)
    == numbered([guarantee(2024), percentage(0)])
}

test "a trade is refused if all the takings wouldn't make up for it" {
  expect trade([guarantee(5000.01), percentage(40)], 5000) is none
  expect trade([guarantee(5000), percentage(40)], 0) == numbered([guarantee(0), percentage(100)])
}

test "it isn't refused if a smaller share would do, though 100% falls short" {
  // Until the share passes the guarantee, all that it does is leave less for the venue to recover.
  (run, rent) = (small_run(), recovery(2))
  hopeful = Forecast { worst: 10, likeliest: 60, best: 100 }
  terms = numbered([percentage(10), rent, guarantee(4000)])
  by_hand = numbered([percentage(70), rent, guarantee(3950)])
  expect hopeful.expected_income(by_hand, run, :venue) > hopeful.expected_income(terms, run, :venue)
  expect traded(terms, 3950, run, hopeful) is not none
}

test "in any order, the venue's expected income moves by pennies" (
  order: [u8; 5],
  is_on_top: Bool,
  amount: u8,
) {
  clauses = [
    commission(5),
    guarantee(2000, is_on_top: is_on_top),
    recovery(technician),
    recovery(posters),
    stepped(40, 4000, 25),
  ]
  terms = numbered(clauses).sorted_by(term => order[term.id])
  before = wide.expected_income(terms, small_run(), :venue)
  new_guarantee = Pounds(Int(amount) * 8)
  new_terms = traded(terms, new_guarantee, small_run(), wide) else panic("the takings can cover it")
  gain = wide.expected_income(new_terms, small_run(), :venue) - before
  expect gain >= 0

  // A hundredth of a percent of the expected takings is 47p. Rates can't fall below 0%, though.
  expect gain <= 0.47 or new_terms.any(term => term.clause == stepped(0, 4000, 0))
}

test "a trade on the largest run doesn't overflow" {
  terms = numbered([guarantee(10_000_000, is_on_top: true), percentage(50)])

  // Half the guarantee is 0.042% of the £12,000,000,000 that half a house takes.
  expect traded(terms, 0, largest_run(), Forecast { worst: 1, likeliest: 50, best: 99 })
    == numbered([guarantee(0, is_on_top: true), percentage(50.05)])
}

test "a trade reaches 0% at the guarantee that needs no share, and not a penny sooner" {
  terms = busy_terms(each(0..40))
  amount = guarantee_without_share(terms, small_run(), wide) else panic("the run is small")
  if amount == guarantee_in(terms)?.amount { return }
  expect traded(terms, amount, small_run(), wide) == adjusted(terms, amount, -10_000)
  penny_less = adjusted(terms, amount - 0.01, -10_000)
  expect wide.expected_income(penny_less, small_run(), :venue)
    < wide.expected_income(terms, small_run(), :venue)
}
