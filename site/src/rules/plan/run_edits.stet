// Edits to the run and the red lines, which apply to every deal.
part of plan

pub fn Plan.set_title(edit self, title: Name) { @run.title = title }

pub fn Plan.set_seats(edit self, seats: Seats) { @run.seats = seats }

pub fn Plan.set_prices(edit self, take prices: Prices) { @run.prices = prices }

pub fn Plan.set_discounts(edit self, discounts: Discounts) { @run.discounts = discounts }

pub fn Plan.set_red_lines(edit self, red_lines: RedLines) {
  // Every deal and settlement is as it was, and so is every trade.
  claim identical(self, Plan { ..old self, red_lines })

  @red_lines = red_lines
}

pub fn Plan.add_cost(edit self, side: Side) {
  // There's one more cost, and no deal recovers it unasked.
  claim @run.costs.size == old @run.costs.size + 1
  claim every deal in @deals {
    every term in deal.terms { not term.recovers(@run.costs[@run.costs.size - 1].id) }
  }

  id = free_id(@run.costs.map(cost => Int(cost.id)))
  @run.costs = @run.costs + [Cost { id, name: "Cost {id + 1}", side, amount: 0 }]
}

pub fn Plan.replace_cost(edit self, new_cost: Cost) {
  @run.costs = @run.costs.map(cost => if cost.id == new_cost.id { new_cost } else { cost })
}

pub fn Plan.remove_cost(edit self, id: Id) {
  // Its recoveries go with it, and no other term does.
  claim @run.costs == (old @run.costs).filter(cost => cost.id != id)
  claim @deals.size == old @deals.size
  claim every i, deal in old @deals {
    @deals[i].terms == deal.terms.filter(term => not term.recovers(id))
  }

  // The same goes for the terms that a trade would be put back to.
  claim every i, deal in old @deals {
    @starting_terms(@deals[i])
      == (old self).starting_terms(deal).filter(term => not term.recovers(id))
  }

  costs = @run.costs.filter(cost => cost.id != id)

  // Every recovery named a cost before, so the only strays now are this one's.
  prove every _, terms in @trades {
    without_strays(terms, costs) == terms.filter(term => not term.recovers(id))
  }

  @deals = @deals.map(deal => deal_without_strays(deal, costs))
  @trades = Map.of(@trades.keys(), deal => (deal, without_strays(@trades[deal], costs)))
  @run.costs = costs
}
