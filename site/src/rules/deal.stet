// A deal, which is a named stack of terms, and the edits to those. settlement.stet says what each
// term pays.
import ./money { Amount, Rate, TicketAmount }
import ./names { Id, Name, free_id }
import ./scale { Scale }

// How an outside fee is worked out.
pub type Charge = of_takings(Rate) | of_remainder(Rate) | per_ticket(TicketAmount) | flat(Amount)

pub data Fee { name: Name, charge: Charge }

// The venue gets the greater of its guarantee and its percentage, or both if `is_on_top`.
pub data Guarantee { amount: Amount, is_on_top: Bool = false }

// Pays a cost back to the side that bore it.
pub data Recovery { cost: Id, cap: Amount? = none }

pub type Clause = fee(Fee) | guarantee(Guarantee) | recovery(Recovery) | percentage(Scale)

pub data Term { key id: Id, clause: Clause }

// A deal has at most one guarantee, one percentage, and one recovery of each cost.
pub fn repeats(a: Clause, b: Clause) -> Bool {
  match a {
    :fee(_) => false
    :guarantee(_) => b is :guarantee(_)
    :recovery(first) => b is :recovery(second) and first.cost == second.cost
    :percentage(_) => b is :percentage(_)
  }
}

pub const max_terms = 80

pub type Terms = List<Term>
  where it.size <= max_terms and every i in 0..it.size {
    every j in 0..i {
      it[i].id != it[j].id and not repeats(it[i].clause, it[j].clause)
    }
  }

pub fn guarantee_in(terms: [Term]) -> Guarantee? {
  claim match result {
    some(found) => any term in terms { term.clause == :guarantee(found) }
    none => every term in terms { term.clause is not :guarantee(_) }
  }

  for term in terms {
    if term.clause is :guarantee(guarantee) { return guarantee }
  }

  none
}

pub fn scale_in(terms: [Term]) -> Scale? {
  for term in terms {
    if term.clause is :percentage(scale) { return scale }
  }

  none
}

pub fn Term.recovers(self, cost: Id) -> Bool {
  // Other claims rest on this, and would say nothing if it missed a recovery.
  claim result == any cap: Amount? { @clause == :recovery(Recovery { cost, cap }) }

  @clause is :recovery(recovery) and recovery.cost == cost
}

// There's a colour for each id, and more lines than this would crowd the chart.
pub const max_deals = 6
pub type DealId = Int where 0 <= it < max_deals

pub data Deal { key id: DealId, name: Name, terms: Terms }

pub type Deals = List<Deal>
  where it.size >= 1 and every i in 0..it.size {
    every j in 0..i { it[i].id != it[j].id }
  }

pub fn find_deal(deals: [Deal], id: DealId) -> Deal? { deals.first_where(deal => deal.id == id) }

pub fn Deal.can_take(self, clause: Clause) -> Bool {
  @terms.size < max_terms and not @terms.any(term => repeats(term.clause, clause))
}

table usual_place(clause: Clause) -> Int {
  :fee(_)        => 1
  :guarantee(_)  => 2
  :recovery(_)   => 3
  :percentage(_) => 4
}

// A new term goes where its kind usually does, and can be moved from there.
pub fn Deal.add_term(edit self, clause: Clause) {
  require @can_take(clause)

  // The other terms stay as they were, in their order.
  claim any at in 0..@terms.size {
    @terms[at].clause == clause and @terms.without(at) == old @terms
  }

  at = @terms.find_where(term => usual_place(term.clause) > usual_place(clause)) else @terms.size
  @terms.insert(at, Term { id: free_id(@terms.map(term => Int(term.id))), clause })
}

pub fn Deal.remove_term(edit self, id: Id) { @terms.retain(term => term.id != id) }

pub fn Deal.reword(edit self, id: Id, clause: Clause) {
  @terms = @terms.map(term => if term.id == id { Term { id, clause } } else { term })
}
