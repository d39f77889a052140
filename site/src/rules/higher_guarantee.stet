// Lemmas that lead to one fact: at the same rates, a higher guarantee never pays the venue less.
// None of this is run. It's why only a lower guarantee is ever refused, and why the slider's end
// can be found by bisection.
import ./bargain { Offer, moved, moved_clause }
import ./contract { Books, after_term, in_order }
import ./deal { Clause, Term, Terms }
import ./expectation { paid_at, weighted_pay_below }
import ./money { Amount }
import ./run { Cost, Sales }

pub proof fn only_a_lower_guarantee_costs(offer: Offer) {
  claim offer.is_lower() or offer.holds_at(0)

  if not offer.is_lower() { cases_pay_no_less(offer, offer.forecast.best + 1) }
}

// If 0% is enough at this guarantee, it is at any higher one. If not, it isn't at any lower one.
pub proof fn no_share_stays_enough(offer: Offer, known: Amount) {
  claim every other: Amount {
    offer.needs_no_share_at(max(known, other)) or not offer.needs_no_share_at(min(known, other))
  }

  prove every other: Amount {
    offer.needs_no_share_at(max(known, other)) or not offer.needs_no_share_at(min(known, other))
  } by {
    terms = moved(offer.terms, min(known, other), -10_000)
    only_a_lower_guarantee_costs(Offer { ..offer, terms, guarantee: max(known, other) })
    prove moved(terms, max(known, other), 0) == moved(offer.terms, max(known, other), -10_000)
  }
}

proof fn cases_pay_no_less(offer: Offer, end: Int) {
  require not offer.is_lower() and end <= offer.forecast.best + 1

  spec raised = moved(offer.terms, offer.guarantee, 0)
  claim weighted_pay_below(offer.forecast, end, raised, offer.costs, offer.house, :venue)
    >= weighted_pay_below(offer.forecast, end, offer.terms, offer.costs, offer.house, :venue)

  if end <= offer.forecast.worst { return }
  cases_pay_no_less(offer, end - 1)
  sales = offer.house.sales(offer.house.tickets_at(end - 1))
  terms_keep_the_venue_ahead(offer, sales, offer.terms.size)
  prove raised[..offer.terms.size] == raised and offer.terms[..offer.terms.size] == offer.terms
}

// The venue has had no less, and others no more. It can have recovered less of its costs, but only
// because the guarantee emptied the pot.
spec fn is_ahead(high: Books, low: Books) -> Bool {
  high.rent >= 0
    and low.rent >= 0
    and high.rent + high.venue_extras >= low.rent + low.venue_extras
    and high.rent + high.venue_extras + high.pot >= low.rent + low.venue_extras + low.pot
    and (high.venue_extras >= low.venue_extras or high.pot <= 0)
}

proof fn terms_keep_the_venue_ahead(offer: Offer, sales: Sales, count: Int) {
  require not offer.is_lower() and 0 <= count <= offer.terms.size

  spec raised = moved(offer.terms, offer.guarantee, 0)
  spec high = in_order(raised[..count], offer.costs, sales, sales.takings.units)
  spec low = in_order(offer.terms[..count], offer.costs, sales, sales.takings.units)
  claim is_ahead(high, low)
  claim high == low or any i in 0..count { offer.terms[i].clause is :guarantee(_) }

  if count == 0 { return }
  terms_keep_the_venue_ahead(offer, sales, count - 1)
  clause = offer.terms[count - 1].clause
  high_before = in_order(raised[..count - 1], offer.costs, sales, sales.takings.units)
  low_before = in_order(offer.terms[..count - 1], offer.costs, sales, sales.takings.units)
  prove high
    == after_term(high_before, moved_clause(clause, offer.guarantee, 0), offer.costs, sales)
  if clause is :guarantee(_) {
    // A deal has just one guarantee, so nothing above it has changed.
    prove high_before == low_before
  } else {
    prove moved_clause(clause, offer.guarantee, 0) == clause
    one_term_keeps_the_venue_ahead(clause, offer.costs, sales, high_before, low_before)
  }
}

proof fn one_term_keeps_the_venue_ahead(
  clause: Clause,
  costs: [Cost],
  sales: Sales,
  high: Books,
  low: Books,
) {
  require is_ahead(high, low) and clause is not :guarantee(_)
  claim is_ahead(after_term(high, clause, costs, sales), after_term(low, clause, costs, sales))

  if clause is :percentage(scale) {
    (one, other) = (high.pot + high.rent, low.pot + low.rent)
    scale.has_no_cliff(min(one, other), max(one, other))
    scale.has_no_cliff(min(other, 0), max(other, 0))
  }
}
