// The trades that are under way. Each move is worked out from the terms that its trade began with,
// so rounding can't build up, and going back to the first guarantee restores those terms exactly.
import ./desk
import ./numbers { pounds }
import ./rules/deal { Terms, guarantee_in }
import ./rules/forecast { Forecast }
import ./rules/money { Amount }
import ./rules/plan { Deal, DealId }
import ./rules/run { Run }
import ./rules/trade { traded }

// `refused` is the latest guarantee, if no percentage could make up for it.
data Haggle { start: Terms, refused: Amount?, left_at: (Deal, Run, Forecast) }

var haggles = Map<DealId, Haggle>()

live latest: Haggle? = @haggles.get(desk.deal.id)
live situation = (desk.deal, desk.run, desk.current.forecast)

// Any other change to the deal, the run or the forecast ends the trade.
live ongoing = if @latest?.left_at == @situation { @latest } else { none }

pub live start = @ongoing?.start else desk.deal.terms
pub live has_moved = @start != desk.deal.terms
pub live refused = @ongoing?.refused

pub fn offer(guarantee: Amount) {
  first_terms = copy @start
  new_terms = traded(first_terms, guarantee, desk.run, desk.current.forecast)
  if new_terms is some(terms) {
    is_made = desk.change_deal(deal => deal.terms = terms, slider: "trade {desk.deal.id}")
    if not is_made { return }
  }

  @haggles[desk.deal.id] = Haggle {
    start: first_terms,
    refused: if new_terms is none { guarantee } else { none },
    left_at: @situation,
  }
}

pub fn put_back() {
  first_terms = copy @start
  desk.change_deal(deal => deal.terms = first_terms)
}

// Keeps the traded terms as a deal of their own, and puts the original back beside it.
pub fn save_as_new() {
  original = Deal { ..desk.deal, terms: @start }
  terms = copy desk.deal.terms
  guarantee = guarantee_in(terms) else panic("only a deal with a guarantee is traded")
  is_made = desk.change(plan => {
    plan.replace_deal(original)
    plan.add_deal("{pounds(guarantee.amount)} guarantee", terms)
  })

  if is_made { desk.choose_newest() }
}
