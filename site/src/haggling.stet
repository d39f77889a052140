// The chosen deal's trade. The plan keeps the terms that it began from.
import ./desk
import ./numbers { pounds }
import ./rules/deal { Deal, DealId, Terms, guarantee_in, scale_in }
import ./rules/forecast { Forecast }
import ./rules/money { Amount }
import ./rules/notches { notches_for }
import ./rules/run { Run }

pub live start = desk.starting_terms(desk.deal)
pub live can_trade = guarantee_in(@start) is not none and scale_in(@start) is not none
pub live has_moved = @start != desk.deal.terms
pub live starting_risks = desk.risks_of(@start)
pub live notches = notches_for(@start, desk.run, desk.forecast)

// `refused` is the guarantee that was asked for, if no percentage could make up for it.
data Move { refused: Amount?, left_at: (Terms, Deal, Run, Forecast) }

var moves = Map<DealId, Move>()

live latest: Move? = @moves.get(desk.deal.id)
live situation = (@start, desk.deal, desk.run, desk.forecast)

// A move's answer only stands until something changes.
live standing = if @latest?.left_at == @situation { @latest } else { none }

pub live refused = @standing?.refused

// A move that has just been made is up to date, so the slider doesn't search twice.
live is_just_made = @standing is not none and @refused is none
pub live is_out_of_date = not @is_just_made and desk.is_out_of_date(desk.deal)

pub fn offer(guarantee: Amount) {
  deal = copy desk.deal
  var holds = false
  if not desk.change(plan => holds = plan.trade(deal, guarantee), slider: "trade {deal.id}") {
    return
  }

  @moves[deal.id] = Move { refused: if holds { none } else { guarantee }, left_at: @situation }
}

pub fn put_back() { desk.change(plan => plan.put_back(desk.deal)) }

pub fn keep() { desk.change(plan => plan.end_trade(desk.deal.id)) }

// Keeps the traded terms as a deal of their own, and puts the original back beside it.
pub fn save_as_new() {
  deal = copy desk.deal
  guarantee = guarantee_in(deal.terms) else panic("only a deal with a guarantee is traded")
  is_made = desk.change(plan => {
    plan.put_back(deal)
    plan.add_deal("{pounds(guarantee.amount)} guarantee", deal.terms)
  })

  if is_made { desk.choose_newest() }
}
