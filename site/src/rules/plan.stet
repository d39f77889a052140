// Everything that's saved: the run, its forecast, and the deals that are being compared.
import json { Json }
import ./deal { Clause, Term, Terms, max_terms, repeats }
import ./forecast { Forecast }
import ./run { Cost, Id, Name, Run, Side }

// There's a colour for each id, and more lines than this would crowd the chart.
pub const max_deals = 6
pub type DealId = Int where 0 <= it < max_deals

pub data Deal { key id: DealId, name: Name, terms: Terms }

pub type Deals = List<Deal>
  where it.size >= 1 and every i in 0..it.size {
    every j in 0..i { it[i].id != it[j].id }
  }

pub data Plan { run: Run, forecast: Forecast, deals: Deals }
pub Plan is Json

// The smallest id that isn't taken.
pub fn free_id(taken: [Int]) -> Int {
  claim not taken.has(result)

  var id = 0
  while taken.has(id) { id += 1 }

  id
}

pub fn Plan.add_cost(edit self, side: Side) {
  id = free_id(@run.costs.map(cost => Int(cost.id)))
  @run.costs = @run.costs + [Cost { id, name: "Cost {id + 1}", side, amount: 0 }]
}

pub fn Plan.replace_cost(edit self, new_cost: Cost) {
  @run.costs = @run.costs.map(cost => if cost.id == new_cost.id { new_cost } else { cost })
}

// Its recoveries go with it. Otherwise they would attach to the next cost that's given its id.
pub fn Plan.remove_cost(edit self, id: Id) {
  @run.costs = @run.costs.filter(cost => cost.id != id)
  @deals =
    @deals.map(deal => Deal { ..deal, terms: deal.terms.filter(term => not term.recovers(id)) })
}

pub fn Plan.replace_deal(edit self, new_deal: Deal) {
  @deals = @deals.map(deal => if deal.id == new_deal.id { new_deal } else { deal })
}

pub fn Deal.can_take(self, clause: Clause) -> Bool {
  @terms.size < max_terms and not @terms.any(term => repeats(term.clause, clause))
}

table usual_place(clause: Clause) -> Int {
  :fee(_)        => 1
  :guarantee(_)  => 2
  :recovery(_)   => 3
  :percentage(_) => 4
}

// A new term goes where its kind usually does, and can be moved from there.
pub fn Deal.add_term(edit self, clause: Clause) {
  require @can_take(clause)

  at = @terms.find_where(term => usual_place(term.clause) > usual_place(clause)) else @terms.size
  @terms.insert(at, Term { id: free_id(@terms.map(term => Int(term.id))), clause })
}

pub fn Deal.remove_term(edit self, id: Id) { @terms.retain(term => term.id != id) }

pub fn Deal.reword(edit self, id: Id, clause: Clause) {
  @terms = @terms.map(term => if term.id == id { Term { id, clause } } else { term })
}

pub fn Plan.add_deal(edit self, name: Name, terms: Terms) {
  require @deals.size < max_deals

  id = free_id(@deals.map(deal => Int(deal.id)))
  @deals.push(Deal { id, name: @unused_name(name), terms })
}

fn Plan.unused_name(self, wanted: Name) -> Name {
  var name = wanted, number = 1
  while @deals.any(deal => deal.name == name) {
    number += 1
    name = "{wanted.first_bytes(200)} {number}"
  }

  name
}

pub fn Plan.remove_deal(edit self, id: DealId) { @deals.retain(deal => deal.id != id) }
