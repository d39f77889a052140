// A deal's trade, from its first move until it's put back or kept. trade.stet works out the rates.
part of plan

// The terms that a deal's trade began from, or its own if it isn't being traded.
pub fn Plan.starting_terms(self, deal: Deal) -> Terms { @trades.get(deal.id) else deal.terms }

// Each move is worked out from the starting terms, so rounding can't build up, and going back to
// the first guarantee restores them exactly. Returns false if no share would make up for it.
pub fn Plan.trade(edit self, deal: Deal, guarantee: Amount) -> Bool {
  require @deals.has(deal)

  // The move is the trade from the starting terms, on today's figures, and no other deal moves.
  spec fair = traded((old self).starting_terms(deal), guarantee, old @run, old @forecast)
  claim result == (fair is not none) and (result or identical(self, old self))
  claim @deals.size == old @deals.size
  claim every i, was in old @deals {
    if result and was.id == deal.id { @deals[i].terms == fair } else { @deals[i] == was }
  }

  // However often the slider moves, no deal loses the terms that it began from.
  claim every i, was in old @deals { @starting_terms(@deals[i]) == (old self).starting_terms(was) }

  start = @starting_terms(deal)
  terms = traded(start, guarantee, @run, @forecast) else return false
  @replace_deal(Deal { ..deal, terms })
  if terms != start { @trades[deal.id] = start }
  true
}

// Whether the same trade, made now, would give other rates or be refused.
pub fn Plan.is_out_of_date(self, deal: Deal) -> Bool {
  start = @trades.get(deal.id) else return false
  guarantee = guarantee_in(deal.terms) else return false
  traded(start, guarantee.amount, @run, @forecast) != deal.terms
}

pub fn Plan.put_back(edit self, deal: Deal) {
  require @deals.has(deal)

  // The deal has exactly its starting terms again. The other deals and their trades are untouched.
  claim @deals.size == old @deals.size
  claim every i, was in old @deals {
    @deals[i]
      == if was.id == deal.id { Deal { ..was, terms: (old self).starting_terms(was) } } else { was }
  }

  claim every i, was in old @deals { @starting_terms(@deals[i]) == (old self).starting_terms(was) }

  @replace_deal(Deal { ..deal, terms: @starting_terms(deal) })
}

// The deal keeps the terms that it has now.
pub fn Plan.end_trade(edit self, id: DealId) { @trades.swap_remove(id) }
