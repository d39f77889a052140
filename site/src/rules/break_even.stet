// Finds the audience at which each side starts to earn, and at which the company stops owing.
import ./contract { paid }
import ./deal { Term }
import ./money { Pounds }
import ./more_money { more_tickets_take_more, all_terms_keep_the_lead }
import ./run { Cost, Run, Sellout, Side }
import ./settlement { pay_out }

// A search may have to try every audience, as it does under a 100% fee. On a larger run than this,
// that would freeze the page.
pub const ticket_limit = 100_000

// Each is a number of tickets, or none if even a sellout isn't enough.
pub data Milestones { out_of_debt: Int?, company_even: Int?, venue_even: Int? }

pub fn milestones(terms: [Term], run: Run) -> Milestones {
  require run.sellout().tickets <= ticket_limit

  spec house = run.sellout()
  claim is_turning_point(result.out_of_debt, terms, run.costs, house, :company, 0, house.tickets)
  claim is_turning_point(
    result.company_even,
    terms,
    run.costs,
    house,
    :company,
    run.costs_of(:company),
    house.tickets,
  )
  claim is_turning_point(
    result.venue_even,
    terms,
    run.costs,
    house,
    :venue,
    run.costs_of(:venue),
    house.tickets,
  )

  sellout = run.sellout()
  all = sellout.tickets
  Milestones {
    out_of_debt: audience_needed(terms, run.costs, sellout, :company, 0, all),
    company_even: audience_needed(terms, run.costs, sellout, :company, run.costs_of(:company), all),
    venue_even: audience_needed(terms, run.costs, sellout, :venue, run.costs_of(:venue), all),
  }
}

// Whether any audience from `fewest` tickets to `most` leaves the company owing money.
pub fn can_owe(terms: [Term], costs: [Cost], sellout: Sellout, fewest: Int, most: Int) -> Bool {
  require 0 <= fewest <= most <= sellout.tickets <= ticket_limit
  claim result
    == any tickets in fewest..=most { paid(terms, costs, sellout, :company, tickets) < 0 }

  clear_from = audience_needed(terms, costs, sellout, :company, 0, most) else return true
  clear_from > fewest
}

// Every audience from `point` up to `top` is enough, and one ticket fewer isn't.
spec fn is_turning_point(
  point: Int?,
  terms: [Term],
  costs: [Cost],
  sellout: Sellout,
  side: Side,
  target: Pounds,
  top: Int,
) -> Bool {
  require 0 <= top <= sellout.tickets

  needed = point else return paid(terms, costs, sellout, side, top) < target.units
  0 <= needed <= top
    and (needed == 0 or paid(terms, costs, sellout, side, needed - 1) < target.units)
    and every n in needed..=top { paid(terms, costs, sellout, side, n) >= target.units }
}

// The smallest audience from which `side` is paid at least `target`, all the way up to `top`.
//
// Bisection won't do, since fees can cost more than a ticket brings in. So this works down from
// `top`, and clears a whole range of audiences at once if even its worst case is enough. That's
// the takings of its smallest audience, less the fees of its largest.
fn audience_needed(
  terms: [Term],
  costs: [Cost],
  sellout: Sellout,
  side: Side,
  target: Pounds,
  top: Int,
) -> Int? {
  require 0 <= top <= sellout.tickets
  claim is_turning_point(result, terms, costs, sellout, side, target, top)

  var high = top, stride = 1
  while high >= 0 {
    invariant -1 <= high <= top and stride >= 1
    invariant every n in high + 1..=top { paid(terms, costs, sellout, side, n) >= target.units }

    low = max(high - stride + 1, 0)
    (fewest, most) = (sellout.sales(low), sellout.sales(high))
    if pay_out(terms, costs, most, fewest.takings).paid_to(side) >= target {
      prove every n in low..=high { paid(terms, costs, sellout, side, n) >= target.units } by {
        more_tickets_take_more(sellout, low, n)
        more_tickets_take_more(sellout, n, high)
        all_terms_keep_the_lead(
          terms,
          costs,
          sellout.sales(n).takings.units,
          sellout.sales(n),
          fewest.takings.units,
          most,
        )
      }

      high = low - 1
      stride *= 2
    } else if stride > 1 {
      stride /= 2
    } else {
      return if high < top { high + 1 } else { none }
    }
  }

  0
}
