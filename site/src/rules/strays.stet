// A stray is a recovery that names none of the run's costs. It would attach itself to the next cost
// that's given its id, so a plan never keeps one.
import ./deal { Deal, Term, Terms }
import ./run { Cost }

// The rule, for claims. It's kept apart from `is_stray`, so that one slip can't change both.
pub spec fn fits(term: Term, costs: [Cost]) -> Bool {
  if term.clause is :recovery(recovery) {
    any cost in costs { cost.id == recovery.cost }
  } else {
    true
  }
}

pub spec fn loses_only_strays(before: Deal, after: Deal, costs: [Cost]) -> Bool {
  after.id == before.id
    and after.name == before.name
    and after.terms == before.terms.filter(term => fits(term, costs))
}

fn is_stray(term: Term, costs: [Cost]) -> Bool {
  term.clause is :recovery(recovery) and not costs.any(cost => cost.id == recovery.cost)
}

pub fn without_strays(terms: Terms, costs: [Cost]) -> Terms {
  terms.filter(term => not is_stray(term, costs))
}

pub fn deal_without_strays(deal: Deal, costs: [Cost]) -> Deal {
  claim loses_only_strays(deal, result, costs)

  Deal { ..deal, terms: without_strays(deal.terms, costs) }
}
