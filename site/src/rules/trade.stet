// Trades the guarantee against the percentage, so that the venue's expected income holds.
import ./bargain { Offer, moved }
import ./deal { Clause, Guarantee, Term, Terms, guarantee_in }
import ./expectation { expected_pence }
import ./forecast { Forecast }
import ./higher_guarantee { only_a_lower_guarantee_costs }
import ./money { Amount, Percentage, Pounds, Rate, whole_rate }
import ./run { Run }
import ./scale { Scale, Step }

// How far every rate has to move for a new guarantee, in hundredths of a percent. It's none if the
// venue would expect less than it does now, even with a share of 100%.
fn shift_for(terms: Terms, guarantee: Amount, run: Run, forecast: Forecast) -> Int? {
  spec offer = Offer { terms, guarantee, costs: run.costs, house: run.sellout(), forecast }
  claim if result is some(shift) { offer.is_fair(shift) }
  claim (result is none) == offer.is_hopeless()

  proof only_a_lower_guarantee_costs(offer)
  target = forecast.expected_income(terms, run, :venue)
  var (low, high) = shift_limits(terms, guarantee)
  prove low == if offer.is_higher() { -10_000 } else { 0 }
  prove high == if offer.is_lower() { 10_000 } else { 0 }
  spec least = low
  spec most = high
  if income_with(terms, guarantee, high, run, forecast) < target { return none }
  while low < high {
    // `high` is always enough, and the shift just below `low` never is.
    invariant least <= low <= high <= most and offer.holds_at(high)
    invariant low == least or not offer.holds_at(low - 1)

    middle = (low + high).floor_div(2)
    if income_with(terms, guarantee, middle, run, forecast) >= target {
      high = middle
    } else {
      low = middle + 1
    }
  }

  high
}

fn shift_limits(terms: Terms, guarantee: Amount) -> (Int, Int) {
  current = guarantee_in(terms)?.amount else guarantee
  (
    if guarantee > current { -whole_rate } else { 0 },
    if guarantee < current { whole_rate } else { 0 },
  )
}

fn income_with(
  terms: [Term],
  guarantee: Amount,
  shift: Int,
  run: Run,
  forecast: Forecast,
) -> Pounds {
  spec new_terms = moved(terms, guarantee, shift)
  claim result.units == expected_pence(forecast, new_terms, run.costs, run.sellout(), :venue)

  forecast.expected_income(adjusted(terms, guarantee, shift), run, :venue)
}

// The same terms with a new guarantee, and the percentage that makes up for it.
pub fn traded(terms: Terms, guarantee: Amount, run: Run, forecast: Forecast) -> List<Term>? {
  claim if result is some(new_terms) {
    forecast.expected_income(new_terms, run, :venue) >= forecast.expected_income(terms, run, :venue)
  }

  spec offer = Offer { terms, guarantee, costs: run.costs, house: run.sellout(), forecast }

  // The two sides are never told that there's no deal when there is one.
  claim (result is none) == offer.is_hopeless()

  // Every rate moves by the same shift, which gives the venue no more than it needs.
  claim if result is some(new_terms) {
    any shift in -10_000..=10_000 {
      new_terms == moved(terms, guarantee, shift) and offer.is_fair(shift)
    }
  }

  // Nothing else is slipped into the deal, and neither side gives way on both counts.
  claim if result is some(new_terms) {
    new_terms.size == terms.size and every i, term in terms {
      new_terms[i].id == term.id and offer.allows(term.clause, new_terms[i].clause)
    }
  }

  shift = try shift_for(terms, guarantee, run, forecast)
  new_terms = adjusted(terms, guarantee, shift)

  // Saying this first saves the prover a long search.
  prove expected_pence(forecast, new_terms, run.costs, offer.house, :venue)
    >= expected_pence(forecast, terms, run.costs, offer.house, :venue)
  new_terms
}

fn adjusted(terms: [Term], guarantee: Amount, shift: Int) -> List<Term> {
  claim result == moved(terms, guarantee, shift)

  terms.map(term => Term { id: term.id, clause: adjusted_clause(term.clause, guarantee, shift) })
}

fn adjusted_clause(clause: Clause, amount: Amount, shift: Int) -> Clause {
  match clause {
    :guarantee(guarantee) => :guarantee(Guarantee { ..guarantee, amount })
    :percentage(scale) => :percentage(Scale {
      rate: shifted(scale.rate, shift),
      steps: scale.steps.map(step => Step { ..step, rate: shifted(step.rate, shift) }),
    })
    :fee(_) | :recovery(_) => clause
  }
}

fn shifted(rate: Rate, shift: Int) -> Rate {
  claim if shift >= 0 { result >= rate } else { result <= rate }

  Percentage.units((rate.units + shift).clamp(0, whole_rate))
}
