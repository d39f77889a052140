// Adding, changing and removing deals. Stray recoveries are left out of each.
part of plan

pub fn Plan.add_deal(edit self, name: Name, terms: Terms) {
  require @deals.size < max_deals

  id = free_id(@deals.map(deal => Int(deal.id)))
  new_deal = Deal { id, name: unused_name(name, @deals.map(deal => deal.name)), terms }
  @deals.push(deal_without_strays(new_deal, @run.costs))
}

// A change to a deal's terms ends its trade.
pub fn Plan.replace_deal(edit self, edited: Deal) {
  spec kept = edited.terms.filter(term => fits(term, (old @run).costs))
  claim @run == old @run and @forecast == old @forecast and @deals.size == old @deals.size
  claim every i, was in old @deals {
    if was.id == edited.id {
      loses_only_strays(edited, @deals[i], @run.costs)
    } else {
      @deals[i] == was
    }
  }

  claim every was in old @deals {
    @trades.get(was.id)
      == if was.id == edited.id and was.terms != kept { none } else { (old @trades).get(was.id) }
  }

  new_deal = deal_without_strays(edited, @run.costs)
  if find_deal(@deals, edited.id)?.terms != new_deal.terms { @end_trade(edited.id) }
  @deals = @deals.map(deal => if deal.id == new_deal.id { new_deal } else { deal })
}

pub fn Plan.remove_deal(edit self, id: DealId) {
  @end_trade(id)
  @deals.retain(deal => deal.id != id)
}
