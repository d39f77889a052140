// Finds the audience at which each side starts to earn, and at which the company stops owing.
import ./contract { paid }
import ./deal { Term }
import ./money { Pounds }
import ./more_money { more_tickets_take_more, all_terms_keep_the_lead }
import ./run { Cost, Run, Sellout, Side }
import ./settlement { pay_out }

// Each is a number of tickets, or none if even a sellout isn't enough.
pub data Milestones { out_of_debt: Int?, company_even: Int?, venue_even: Int? }

pub fn milestones(terms: [Term], run: Run) -> Milestones {
  spec house = run.sellout()
  claim is_turning_point(result.out_of_debt, terms, run.costs, house, :company, 0)
  claim is_turning_point(
    result.company_even,
    terms,
    run.costs,
    house,
    :company,
    run.costs_of(:company),
  )
  claim is_turning_point(result.venue_even, terms, run.costs, house, :venue, run.costs_of(:venue))

  sellout = run.sellout()
  Milestones {
    out_of_debt: audience_needed(terms, run.costs, sellout, :company, 0),
    company_even: audience_needed(terms, run.costs, sellout, :company, run.costs_of(:company)),
    venue_even: audience_needed(terms, run.costs, sellout, :venue, run.costs_of(:venue)),
  }
}

// Every audience from `point` up is enough, and one ticket fewer isn't.
spec fn is_turning_point(
  point: Int?,
  terms: [Term],
  costs: [Cost],
  sellout: Sellout,
  side: Side,
  target: Pounds,
) -> Bool {
  needed = point else return paid(terms, costs, sellout, side, sellout.tickets) < target.units
  0 <= needed <= sellout.tickets
    and (needed == 0 or paid(terms, costs, sellout, side, needed - 1) < target.units)
    and every n in needed..=sellout.tickets { paid(terms, costs, sellout, side, n) >= target.units }
}

// The smallest audience from which `side` is paid at least `target`, all the way to a sellout.
//
// Bisection won't do, since fees can cost more than a ticket brings in. So this works down from a
// sellout, and clears a whole range of audiences at once if even its worst case is enough. That's
// the takings of its smallest audience, less the fees of its largest.
fn audience_needed(
  terms: [Term],
  costs: [Cost],
  sellout: Sellout,
  side: Side,
  target: Pounds,
) -> Int? {
  claim is_turning_point(result, terms, costs, sellout, side, target)

  var high = sellout.tickets, stride = 1
  while high >= 0 {
    invariant -1 <= high <= sellout.tickets and stride >= 1
    invariant every n in high + 1..=sellout.tickets {
      paid(terms, costs, sellout, side, n) >= target.units
    }

    low = max(high - stride + 1, 0)
    (fewest, most) = (sellout.sales(low), sellout.sales(high))
    if pay_out(terms, costs, most, fewest.takings).paid_to(side) >= target {
      prove every n in low..=high { paid(terms, costs, sellout, side, n) >= target.units } by {
        more_tickets_take_more(sellout, low, n)
        more_tickets_take_more(sellout, n, high)
        all_terms_keep_the_lead(
          terms,
          costs,
          sellout.sales(n).takings.units,
          sellout.sales(n),
          fewest.takings.units,
          most,
        )
      }

      high = low - 1
      stride *= 2
    } else if stride > 1 {
      stride /= 2
    } else {
      return if high < sellout.tickets { high + 1 } else { none }
    }
  }

  0
}
