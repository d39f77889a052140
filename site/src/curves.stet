// A side's profit under a deal, from an empty house to a sellout.
import ./rules/deal { Deal, DealId, Term }
import ./rules/money { Pounds }
import ./rules/run { Run, Sales, Side }
import ./rules/settlement { outcome }

// `profits` has one for each percentage of the seats, from 0 to 100.
pub data Curve { deal: DealId, profits: List<Pounds> }

pub fn profit(terms: [Term], run: Run, side: Side, sales: Sales) -> Pounds {
  outcome(terms, run.costs, sales).paid_to(side) - run.costs_of(side)
}

pub fn curve_of(deal: Deal, run: Run, side: Side) -> Curve {
  sellout = run.sellout()
  profits = List.filled_by(101, percent => profit(deal.terms, run, side, sellout.sales_at(percent)))
  Curve { deal: deal.id, profits }
}
