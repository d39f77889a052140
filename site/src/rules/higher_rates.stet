// Lemmas that lead to two facts: no percentage in a range pays the venue more than the range's
// ceiling, and a range of one pays just that. None of this is run.
import ./bargain { Offer, moved, moved_clause }
import ./contract { Books, after_term, in_order }
import ./deal { Clause, Term }
import ./expectation { average_pence, expected_pence, weighted_pay_below }
import ./forecast { Forecast }
import ./run { Cost, Sales, Sellout }

// The books after `count` terms of `high`, if the venue never falls behind what `low` pays it.
pub spec fn best_books(
  low: [Term],
  high: [Term],
  costs: [Cost],
  sales: Sales,
  count: Int,
) -> Books {
  require 0 <= count <= low.size and low.size == high.size

  at_low = in_order(low[..count], costs, sales, sales.takings.units)
  if count == 0 { return at_low }
  before = best_books(low, high, costs, sales, count - 1)
  caught_up(after_term(before, high[count - 1].clause, costs, sales), at_low)
}

spec fn caught_up(books: Books, other: Books) -> Books {
  behind = max(venue_total(other) - venue_total(books), 0)
  Books { ..books, pot: books.pot - behind, venue_extras: books.venue_extras + behind }
}

spec fn venue_total(books: Books) -> Int { books.rent + books.venue_extras }

pub spec fn best_pay_below(
  forecast: Forecast,
  end: Int,
  low: [Term],
  high: [Term],
  costs: [Cost],
  house: Sellout,
) -> Int {
  require end <= forecast.best + 1 and low.size == high.size

  if end <= forecast.worst { return 0 }
  books = best_books(low, high, costs, house.sales(house.tickets_at(end - 1)), low.size)
  best_pay_below(forecast, end - 1, low, high, costs, house)
    + venue_total(books) * forecast.odds(end - 1)
}

// The ceiling for the shifts from `low` to `high`.
pub spec fn ceiling_pence(offer: Offer, low: Int, high: Int) -> Int {
  average_pence(offer.forecast, ceiling_below(offer, low, high, offer.forecast.best + 1))
}

spec fn ceiling_below(offer: Offer, low: Int, high: Int, end: Int) -> Int {
  require end <= offer.forecast.best + 1

  lowest = moved(offer.terms, offer.guarantee, low)
  highest = moved(offer.terms, offer.guarantee, high)
  best_pay_below(offer.forecast, end, lowest, highest, offer.costs, offer.house)
}

pub proof fn ceiling_covers(offer: Offer, low: Int, shift: Int, high: Int) {
  require low <= shift <= high

  spec terms = moved(offer.terms, offer.guarantee, shift)
  spec income = expected_pence(offer.forecast, terms, offer.costs, offer.house, :venue)
  claim income <= ceiling_pence(offer, low, high)
  claim if low == high { income == ceiling_pence(offer, low, high) }

  ceiling_covers_cases(offer, low, shift, high, offer.forecast.best + 1)
}

proof fn ceiling_covers_cases(offer: Offer, low: Int, shift: Int, high: Int, end: Int) {
  require low <= shift <= high and end <= offer.forecast.best + 1

  spec terms = moved(offer.terms, offer.guarantee, shift)
  spec pay = weighted_pay_below(offer.forecast, end, terms, offer.costs, offer.house, :venue)
  claim pay <= ceiling_below(offer, low, high, end)
  claim if low == high { pay == ceiling_below(offer, low, high, end) }

  if end <= offer.forecast.worst { return }
  ceiling_covers_cases(offer, low, shift, high, end - 1)
  sales = offer.house.sales(offer.house.tickets_at(end - 1))
  ceiling_covers_terms(offer, low, shift, high, sales, offer.terms.size)
  prove terms[..offer.terms.size] == terms
}

// The venue has had no less, and others no more.
spec fn covers(best: Books, actual: Books) -> Bool {
  venue_total(best) >= venue_total(actual)
    and venue_total(best) + best.pot >= venue_total(actual) + actual.pot
}

// Until the guarantee is paid, lower rates leave more to recover.
spec fn recovers_no_less(at_low: Books, actual: Books) -> Bool {
  at_low.pot >= actual.pot and at_low.venue_extras >= actual.venue_extras
}

proof fn ceiling_covers_terms(
  offer: Offer,
  low: Int,
  shift: Int,
  high: Int,
  sales: Sales,
  count: Int,
) {
  require low <= shift <= high and 0 <= count <= offer.terms.size

  spec lowest = moved(offer.terms, offer.guarantee, low)
  spec highest = moved(offer.terms, offer.guarantee, high)
  spec terms = moved(offer.terms, offer.guarantee, shift)
  spec best = best_books(lowest, highest, offer.costs, sales, count)
  spec at_low = in_order(lowest[..count], offer.costs, sales, sales.takings.units)
  spec actual = in_order(terms[..count], offer.costs, sales, sales.takings.units)
  claim covers(best, actual)
  claim recovers_no_less(at_low, actual)
    or any i in 0..count { offer.terms[i].clause is :guarantee(_) }
  claim (best == actual and at_low == actual)
    or (low < high and any i in 0..count { offer.terms[i].clause is :percentage(_) })

  if count == 0 { return }
  last = count - 1
  ceiling_covers_terms(offer, low, shift, high, sales, last)
  best_before = best_books(lowest, highest, offer.costs, sales, last)
  low_before = in_order(lowest[..last], offer.costs, sales, sales.takings.units)
  before = in_order(terms[..last], offer.costs, sales, sales.takings.units)
  clause = offer.terms[last].clause
  at_high = after_term(best_before, moved_clause(clause, offer.guarantee, high), offer.costs, sales)
  prove actual
    == after_term(before, moved_clause(clause, offer.guarantee, shift), offer.costs, sales)
  prove at_low
    == after_term(low_before, moved_clause(clause, offer.guarantee, low), offer.costs, sales)
  prove best == caught_up(at_high, at_low)
  if clause is :percentage(_) {
    // A deal has just one percentage, so nothing above it has changed.
    prove best_before == before and low_before == before
    a_rise_moves_money_to_the_rent(offer, clause, low, shift, before, sales)
    a_rise_moves_money_to_the_rent(offer, clause, shift, high, before, sales)
  } else {
    same = moved_clause(clause, offer.guarantee, shift)
    other_terms_keep_the_cover(same, offer.costs, sales, best_before, low_before, before)
  }
}

proof fn other_terms_keep_the_cover(
  clause: Clause,
  costs: [Cost],
  sales: Sales,
  best: Books,
  at_low: Books,
  actual: Books,
) {
  require clause is not :percentage(_) and covers(best, actual)
  require recovers_no_less(at_low, actual) or clause is not :guarantee(_)

  spec next_low = after_term(at_low, clause, costs, sales)
  spec next = after_term(actual, clause, costs, sales)
  claim covers(caught_up(after_term(best, clause, costs, sales), next_low), next)
  claim if recovers_no_less(at_low, actual) and clause is not :guarantee(_) {
    recovers_no_less(next_low, next)
  }
}

proof fn a_rise_moves_money_to_the_rent(
  offer: Offer,
  clause: Clause,
  low: Int,
  high: Int,
  books: Books,
  sales: Sales,
) {
  require low <= high

  spec lower = moved_clause(clause, offer.guarantee, low)
  spec higher = moved_clause(clause, offer.guarantee, high)
  spec less = after_term(books, lower, offer.costs, sales)
  spec more = after_term(books, higher, offer.costs, sales)
  claim covers(more, less) and recovers_no_less(less, more)

  if lower is :percentage(small) and higher is :percentage(large) {
    small.takes_no_more_than(large, books.pot + books.rent)
  }
}
