// Everything that's saved: the run, its forecast, the deals, where their trades began, and the red
// lines. Its parts, in plan/, have all that can be done to it.
import json { Json }
import ./deal { Deal, DealId, Deals, Terms, find_deal, guarantee_in, max_deals }
import ./forecast { Forecast }
import ./money { Amount }
import ./names { Id, Name, free_id, unused_name }
import ./red_lines { RedLines }
import ./run { Cost, Discounts, Prices, Run, Seats, Side }
import ./strays { deal_without_strays, fits, loses_only_strays, without_strays }
import ./trade { traded }

part plan/run_edits, plan/deal_edits, plan/trading, plan/sending

// For each deal that's being traded, `trades` has the terms that it began from.
pub type Plan {
  pub readonly run: Run,
  pub forecast: Forecast,
  pub readonly deals: Deals,
  trades: Map<DealId, Terms> = Map(),
  pub readonly red_lines: RedLines = RedLines {},
}
  // Every recovery names one of the run's costs.
  claim every deal in @deals {
    every term in deal.terms { fits(term, @run.costs) }
  }
  // A trade can't outlive its deal, or a cost that it would recover, and pass to the next one.
  claim every id, terms in @trades {
    (any deal in @deals { deal.id == id }) and every term in terms { fits(term, @run.costs) }
  }

// Version 1 allowed stray recoveries, so one may be saved in a browser or sent in a link. It paid
// nothing, so it's dropped, and the rest of that person's work is kept.
pub Plan is Json {
  is_saved = true
  version = 2
  fn upgrade(take old: PlanV1) -> Plan { Plan(old.run, old.forecast, old.deals) }
}

data PlanV1 { run: Run, forecast: Forecast, deals: Deals }
pub PlanV1 is Json

// Stray recoveries are left out.
pub fn Plan.new(run: Run, forecast: Forecast, deals: Deals) -> Plan {
  claim result.run == run and result.forecast == forecast and result.deals.size == deals.size
  claim every i, deal in deals { loses_only_strays(deal, result.deals[i], run.costs) }

  Plan { run, forecast, deals: deals.map(deal => deal_without_strays(deal, run.costs)) }
}
