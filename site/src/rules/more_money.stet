// Lemmas that lead to one fact: a larger pot, or smaller fees, never leave either side with less.
// None of this is run. It's what lets break_even.stet skip most audiences.
import ./contract { Books, after_term, in_order }
import ./deal { Clause, Term }
import ./run { Cost, Sales, Sellout }

pub proof fn more_tickets_take_more(sellout: Sellout, fewer: Int, more: Int) {
  require 0 <= fewer <= more <= sellout.tickets
  claim sellout.sales(fewer).takings <= sellout.sales(more).takings
}

spec fn is_no_worse(rich: Books, poor: Books) -> Bool {
  rich.pot >= poor.pot
    and rich.rent >= poor.rent >= 0
    and rich.venue_extras >= poor.venue_extras
    and rich.company_costs >= poor.company_costs
}

spec fn is_no_larger(few: Sales, many: Sales) -> Bool {
  few.tickets <= many.tickets and few.takings <= many.takings
}

proof fn one_term_keeps_the_lead(
  clause: Clause,
  costs: [Cost],
  rich: Books,
  few: Sales,
  poor: Books,
  many: Sales,
) {
  require is_no_worse(rich, poor) and is_no_larger(few, many)
  claim is_no_worse(after_term(rich, clause, costs, few), after_term(poor, clause, costs, many))

  if clause is :percentage(scale) {
    scale.has_no_cliff(poor.pot + poor.rent, rich.pot + rich.rent)
  }
}

pub proof fn all_terms_keep_the_lead(
  terms: [Term],
  costs: [Cost],
  large_pot: Int,
  few: Sales,
  small_pot: Int,
  many: Sales,
) {
  require large_pot >= small_pot and is_no_larger(few, many)
  claim is_no_worse(in_order(terms, costs, few, large_pot), in_order(terms, costs, many, small_pot))

  last = terms.last() else return
  earlier = terms[..terms.size - 1]
  all_terms_keep_the_lead(earlier, costs, large_pot, few, small_pot, many)
  rich = in_order(earlier, costs, few, large_pot)
  poor = in_order(earlier, costs, many, small_pot)
  one_term_keeps_the_lead(last.clause, costs, rich, few, poor, many)
}
