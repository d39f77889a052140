import ./deal { Clause, Fee }
import ./fixtures {
  commission, guarantee, largest_run, numbered, percentage, recovery, small_run, technician,
}

test "the three milestones of a usual deal" {
  // The company clears £9.50 a ticket until the venue's 40% passes £2,000.
  terms = numbered([commission(5), guarantee(2000), percentage(40)])
  expect milestones(terms, small_run())
    == Milestones { out_of_debt: 211, company_even: 527, venue_even: 658 }
}

test "a side may be covered by an empty house, or not even by a sellout" {
  expect milestones(numbered([guarantee(10_000)]), small_run())
    == Milestones { out_of_debt: 1000, company_even: none, venue_even: 0 }
}

test "a debt that only appears once tickets sell isn't missed" {
  // An empty house owes nothing. Then the technician takes the first £500, and leaves the fee
  // unpaid.
  terms = numbered([recovery(technician), :fee(Fee { name: "", charge: :per_ticket(2) })])
  expect milestones(terms, small_run()).out_of_debt == 63
}

test "the largest run is searched without trying each audience" {
  terms = numbered([commission(50), guarantee(10_000_000), percentage(40)])
  sellout = largest_run().sellout()
  expect audience_needed(terms, [], sellout, :company, 0, sellout.tickets) == 20_000
}

test "the search agrees with trying every audience" (
  clauses: List<Clause>,
  side: Side,
  target: u8,
) {
  (run, terms) = (Run { ..small_run(), seats: 3 }, numbered(clauses))
  var needed: Int? = none
  for tickets in reverse 0..=60 {
    sales = run.sellout().sales(tickets)
    if pay_out(terms, run.costs, sales, sales.takings).paid_to(side) < Pounds(target) { break }
    needed = tickets
  }

  expect audience_needed(terms, run.costs, run.sellout(), side, Pounds(target), 60) == needed
}
