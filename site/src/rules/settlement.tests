import ./deal { Clause }
import ./fixtures {
  commission, fee, guarantee, largest_run, numbered, percentage, posters, recovery, small_run,
  technician,
}

fn settled(clauses: [Clause], tickets: Int) -> Settlement {
  run = small_run()
  settle(numbered(clauses), run.costs, run.sellout().sales(tickets))
}

// What goes to outside fees, the venue and the company.
fn shares(clauses: [Clause], tickets: Int) -> (Pounds, Pounds, Pounds) {
  closing = settled(clauses, tickets).closing
  (closing.fees, closing.venue(), closing.company())
}

test "a whole deal, on a good run, a thin one and a flop" {
  deal = [commission(5), guarantee(2000), recovery(technician), recovery(posters), percentage(40)]

  // The venue's 40% of £6,700 is £2,680, of which it has had £2,000 already.
  expect settled(deal, 800).lines.map(line => line.payment.amount) == [400, 2000, 500, 400, 680]
  expect shares(deal, 800) == (400, 3180, 4420)

  // Only £280 is left for the technician.
  expect settled(deal, 240).lines.map(line => line.payment.amount) == [120, 2000, 280, 0, 0]
  expect settled(deal, 240).closing.debt() == 0

  expect shares(deal, 100) == (50, 2000, -1050)
  expect settled(deal, 100).closing.debt() == 1050
}

test "the venue gets the greater of the guarantee and the percentage, in either order" {
  deal = each([guarantee(2000), percentage(40)], [percentage(40), guarantee(2000)])
  expect shares(deal, 300) == (0, 2000, 1000)
  expect shares(deal, 600) == (0, 2400, 3600)
}

test "a guarantee that's on top is added to the percentage" {
  expect shares([guarantee(1000, is_on_top: true), percentage(40)], 500) == (0, 2600, 2400)
  expect shares([percentage(40), guarantee(1000, is_on_top: true)], 500) == (0, 3000, 2000)
}

test "both sides bear a cost that's recovered before the split, and only the company after it" {
  expect shares([recovery(technician), percentage(40)], 500) == (0, 2300, 2700)
  expect shares([percentage(40), recovery(technician)], 500) == (0, 2500, 2500)
}

test "a recovery stops at its cap or at the cost, whichever is less" {
  expect shares([recovery(technician, cap: 150)], 500) == (0, 150, 4850)
  expect shares([recovery(technician, cap: 900)], 500) == (0, 500, 4500)
}

test "what the company has recovered is set against what it owes" {
  expect shares([recovery(posters), guarantee(2000)], 100) == (0, 2000, -1000)
}

test "each kind of fee" {
  deal = [fee(:flat(1000)), fee(:of_takings(10)), fee(:of_remainder(10)), fee(:per_ticket(0.25))]
  expect settled(deal, 500).lines.map(line => line.payment.amount) == [1000, 500, 350, 125]
  expect settled(deal, 10).lines.map(line => line.payment.amount) == [1000, 10, 0, 2.50]
}

test "with no terms, or a cost that isn't listed, the company keeps everything" {
  expect shares([], 70) == (0, 0, 700)
  expect shares([recovery(99)], 70) == (0, 0, 700)
}

test "the largest run that can be entered is settled to the penny" {
  terms = numbered([commission(5), guarantee(1800), percentage(40)])
  closing = settle(terms, [], largest_run().sellout().sales(23_999_999)).closing
  expect (closing.fees, closing.venue()) == (1_199_999_950, 9_119_999_620)
}
