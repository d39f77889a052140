// A deal is a stack of terms. settlement.stet says what each one pays.
import ./money { Amount, Rate, TicketAmount }
import ./run { Id, Name }
import ./scale { Scale }

// How an outside fee is worked out.
pub type Charge = of_takings(Rate) | of_remainder(Rate) | per_ticket(TicketAmount) | flat(Amount)

pub data Fee { name: Name, charge: Charge }

// The venue gets the greater of its guarantee and its percentage, or both if `is_on_top`.
pub data Guarantee { amount: Amount, is_on_top: Bool = false }

// Pays a cost back to the side that bore it.
pub data Recovery { cost: Id, cap: Amount? = none }

pub type Clause = fee(Fee) | guarantee(Guarantee) | recovery(Recovery) | percentage(Scale)

pub data Term { key id: Id, clause: Clause }

// A deal has at most one guarantee, one percentage, and one recovery of each cost.
pub fn repeats(a: Clause, b: Clause) -> Bool {
  match a {
    :fee(_) => false
    :guarantee(_) => b is :guarantee(_)
    :recovery(first) => b is :recovery(second) and first.cost == second.cost
    :percentage(_) => b is :percentage(_)
  }
}

pub const max_terms = 80

pub type Terms = List<Term>
  where it.size <= max_terms and every i in 0..it.size {
    every j in 0..i {
      it[i].id != it[j].id and not repeats(it[i].clause, it[j].clause)
    }
  }

pub fn guarantee_in(terms: [Term]) -> Guarantee? {
  claim match result {
    some(found) => any term in terms { term.clause == :guarantee(found) }
    none => every term in terms { term.clause is not :guarantee(_) }
  }

  for term in terms {
    if term.clause is :guarantee(guarantee) { return guarantee }
  }

  none
}

pub fn scale_in(terms: [Term]) -> Scale? {
  for term in terms {
    if term.clause is :percentage(scale) { return scale }
  }

  none
}

pub fn Term.recovers(self, cost: Id) -> Bool {
  // Other claims rest on this, and would say nothing if it missed a recovery.
  claim result == any cap: Amount? { @clause == :recovery(Recovery { cost, cap }) }

  @clause is :recovery(recovery) and recovery.cost == cost
}
