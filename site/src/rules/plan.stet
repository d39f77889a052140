// Everything that's saved: the run, its forecast, the deals, where their trades began, and the red
// lines.
import json { Json }
import ./deal { Deal, DealId, Deals, Terms, guarantee_in, max_deals }
import ./forecast { Forecast }
import ./money { Amount }
import ./names { Id, Name, free_id, unused_name }
import ./red_lines { RedLines }
import ./run { Cost, Discounts, Prices, Run, Seats, Side }
import ./strays { deal_without_strays, fits, loses_only_strays, without_strays }
import ./trade { traded }

// For each deal that's being traded, `trades` has the terms that it began from.
pub type Plan {
  pub readonly run: Run,
  pub forecast: Forecast,
  pub readonly deals: Deals,
  trades: Map<DealId, Terms> = Map(),
  pub readonly red_lines: RedLines = RedLines {},
}
  // Every recovery names one of the run's costs.
  claim every deal in @deals {
    every term in deal.terms { fits(term, @run.costs) }
  }
  // A trade can't outlive its deal, or a cost that it would recover, and pass to the next one.
  claim every id, terms in @trades {
    (any deal in @deals { deal.id == id }) and every term in terms { fits(term, @run.costs) }
  }

// Version 1 allowed stray recoveries, so one may be saved in a browser or sent in a link. It paid
// nothing, so it's dropped, and the rest of that person's work is kept.
pub Plan is Json {
  is_saved = true
  version = 2
  fn upgrade(take old: PlanV1) -> Plan { Plan(old.run, old.forecast, old.deals) }
}

data PlanV1 { run: Run, forecast: Forecast, deals: Deals }
pub PlanV1 is Json

// Stray recoveries are left out.
pub fn Plan.new(run: Run, forecast: Forecast, deals: Deals) -> Plan {
  claim result.run == run and result.forecast == forecast and result.deals.size == deals.size
  claim every i, deal in deals { loses_only_strays(deal, result.deals[i], run.costs) }

  Plan { run, forecast, deals: deals.map(deal => deal_without_strays(deal, run.costs)) }
}

pub fn Plan.set_title(edit self, title: Name) { @run.title = title }

pub fn Plan.set_seats(edit self, seats: Seats) { @run.seats = seats }

pub fn Plan.set_prices(edit self, take prices: Prices) { @run.prices = prices }

pub fn Plan.set_discounts(edit self, discounts: Discounts) { @run.discounts = discounts }

pub fn Plan.set_red_lines(edit self, red_lines: RedLines) {
  // Every deal and settlement is as it was, and so is every trade.
  claim identical(self, Plan { ..old self, red_lines })

  @red_lines = red_lines
}

pub fn Plan.add_cost(edit self, side: Side) {
  // There's one more cost, and no deal recovers it unasked.
  claim @run.costs.size == old @run.costs.size + 1
  claim every deal in @deals {
    every term in deal.terms { not term.recovers(@run.costs[@run.costs.size - 1].id) }
  }

  id = free_id(@run.costs.map(cost => Int(cost.id)))
  @run.costs = @run.costs + [Cost { id, name: "Cost {id + 1}", side, amount: 0 }]
}

pub fn Plan.replace_cost(edit self, new_cost: Cost) {
  @run.costs = @run.costs.map(cost => if cost.id == new_cost.id { new_cost } else { cost })
}

pub fn Plan.remove_cost(edit self, id: Id) {
  // Its recoveries go with it, and no other term does.
  claim @run.costs == (old @run.costs).filter(cost => cost.id != id)
  claim @deals.size == old @deals.size
  claim every i, deal in old @deals {
    @deals[i].terms == deal.terms.filter(term => not term.recovers(id))
  }

  // The same goes for the terms that a trade would be put back to.
  claim every i, deal in old @deals {
    @starting_terms(@deals[i])
      == (old self).starting_terms(deal).filter(term => not term.recovers(id))
  }

  costs = @run.costs.filter(cost => cost.id != id)
  @deals = @deals.map(deal => deal_without_strays(deal, costs))
  @trades = Map.of(@trades.keys(), deal => (deal, without_strays(@trades[deal], costs)))
  @run.costs = costs
}

// A change to a deal's terms ends its trade. Here and in `add_deal`, stray recoveries are left out.
pub fn Plan.replace_deal(edit self, edited: Deal) {
  spec kept = edited.terms.filter(term => fits(term, (old @run).costs))
  claim @run == old @run and @forecast == old @forecast and @deals.size == old @deals.size
  claim every i, was in old @deals {
    if was.id == edited.id {
      loses_only_strays(edited, @deals[i], @run.costs)
    } else {
      @deals[i] == was
    }
  }

  claim every was in old @deals {
    @trades.get(was.id)
      == if was.id == edited.id and was.terms != kept { none } else { (old @trades).get(was.id) }
  }

  new_deal = deal_without_strays(edited, @run.costs)
  if @deal(edited.id)?.terms != new_deal.terms { @end_trade(edited.id) }
  @deals = @deals.map(deal => if deal.id == new_deal.id { new_deal } else { deal })
}

pub fn Plan.add_deal(edit self, name: Name, terms: Terms) {
  require @deals.size < max_deals

  id = free_id(@deals.map(deal => Int(deal.id)))
  new_deal = Deal { id, name: unused_name(name, @deals.map(deal => deal.name)), terms }
  @deals.push(deal_without_strays(new_deal, @run.costs))
}

pub fn Plan.remove_deal(edit self, id: DealId) {
  @end_trade(id)
  @deals.retain(deal => deal.id != id)
}

fn Plan.deal(self, id: DealId) -> Deal? { @deals.first_where(deal => deal.id == id) }

// The terms that a deal's trade began from, or its own if it isn't being traded.
pub fn Plan.starting_terms(self, deal: Deal) -> Terms { @trades.get(deal.id) else deal.terms }

// Each move is worked out from the starting terms, so rounding can't build up, and going back to
// the first guarantee restores them exactly. Returns false if no share would make up for it.
pub fn Plan.trade(edit self, deal: Deal, guarantee: Amount) -> Bool {
  require @deals.has(deal)

  // The move is the trade from the starting terms, on today's figures, and no other deal moves.
  spec fair = traded((old self).starting_terms(deal), guarantee, old @run, old @forecast)
  claim result == (fair is not none) and (result or identical(self, old self))
  claim @deals.size == old @deals.size
  claim every i, was in old @deals {
    if result and was.id == deal.id { @deals[i].terms == fair } else { @deals[i] == was }
  }

  // However often the slider moves, no deal loses the terms that it began from.
  claim every i, was in old @deals { @starting_terms(@deals[i]) == (old self).starting_terms(was) }

  start = @starting_terms(deal)
  terms = traded(start, guarantee, @run, @forecast) else return false
  @replace_deal(Deal { ..deal, terms })
  if terms != start { @trades[deal.id] = start }
  true
}

// Whether the same trade, made now, would give other rates or be refused.
pub fn Plan.is_out_of_date(self, deal: Deal) -> Bool {
  start = @trades.get(deal.id) else return false
  guarantee = guarantee_in(deal.terms) else return false
  traded(start, guarantee.amount, @run, @forecast) != deal.terms
}

pub fn Plan.put_back(edit self, deal: Deal) {
  require @deals.has(deal)

  // The deal has exactly its starting terms again. The other deals and their trades are untouched.
  claim @deals.size == old @deals.size
  claim every i, was in old @deals {
    @deals[i]
      == if was.id == deal.id { Deal { ..was, terms: (old self).starting_terms(was) } } else { was }
  }

  claim every i, was in old @deals { @starting_terms(@deals[i]) == (old self).starting_terms(was) }

  @replace_deal(Deal { ..deal, terms: @starting_terms(deal) })
}

// The deal keeps the terms that it has now.
pub fn Plan.end_trade(edit self, id: DealId) { @trades.swap_remove(id) }

// The deals as they stand, which is all that the other side is sent.
pub fn Plan.as_sent(self) -> Plan {
  claim result.run == @run and result.forecast == @forecast and result.deals == @deals
  claim result.trades.size == 0 and result.red_lines == RedLines {}

  Plan { ..self, trades: Map(), red_lines: RedLines {} }
}

// What opening a link leaves: the sender's deals, to be judged by one's own red lines.
pub fn Plan.after_opening(self, sent: Plan) -> Plan {
  claim result.run == sent.run and result.forecast == sent.forecast and result.deals == sent.deals
  claim result.trades.size == 0 and result.red_lines == @red_lines

  Plan { ..sent.as_sent(), red_lines: @red_lines }
}
