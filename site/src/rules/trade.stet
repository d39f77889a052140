// Trades the guarantee against the percentage, so that the venue's expected income holds.
import ./bargain { Offer, moved }
import ./ceiling { income_ceiling }
import ./deal { Clause, Guarantee, Term, Terms, guarantee_in }
import ./expectation { expected_pence }
import ./forecast { Forecast }
import ./higher_guarantee { no_share_stays_enough, only_a_lower_guarantee_costs }
import ./higher_rates { ceiling_covers, ceiling_pence }
import ./money { Amount, Percentage, Pounds, Rate, max_amount, whole_rate }
import ./run { Run }
import ./scale { Scale, Step }

// The least that every rate can move for a new guarantee, in hundredths of a percent. It's none if
// the venue would expect less than it does now at any rates.
//
// Bisection won't do, since a larger share can leave less for a later recovery, and so pay the
// venue less. So this works up from the lowest shift, and rules out a whole range at once if even
// its ceiling falls short.
fn shift_for(terms: Terms, guarantee: Amount, run: Run, forecast: Forecast) -> Int? {
  spec offer = Offer { terms, guarantee, costs: run.costs, house: run.sellout(), forecast }
  claim if result is some(shift) { offer.is_fair(shift) }
  claim (result is none) == offer.is_hopeless()

  proof only_a_lower_guarantee_costs(offer)
  target = forecast.expected_income(terms, run, :venue)
  (least, most) = shift_limits(terms, guarantee)
  prove least == if offer.is_higher() { -10_000 } else { 0 }
  prove most == if offer.is_lower() { 10_000 } else { 0 }
  var low = least, stride = most - least + 1
  while low <= most {
    invariant least <= low <= most + 1 and stride >= 1

    // No shift that has been skipped would do, so the first one that does is the least.
    invariant every shift in least..low { not offer.holds_at(shift) }

    high = min(low + stride - 1, most)
    (lowest, highest) = (adjusted(terms, guarantee, low), adjusted(terms, guarantee, high))
    ceiling = income_ceiling(lowest, highest, run, forecast)
    if ceiling < target {
      prove every shift in low..=high { not offer.holds_at(shift) } by {
        ceiling_covers(offer, low, shift, high)
      }

      low = high + 1
      stride *= 2
    } else if stride > 1 {
      stride /= 2
    } else {
      proof ceiling_covers(offer, low, low, high)
      return low
    }
  }

  none
}

fn shift_limits(terms: Terms, guarantee: Amount) -> (Int, Int) {
  current = guarantee_in(terms)?.amount else guarantee
  (
    if guarantee > current { -whole_rate } else { 0 },
    if guarantee < current { whole_rate } else { 0 },
  )
}

// The same terms with a new guarantee, and the percentage that makes up for it.
pub fn traded(terms: Terms, guarantee: Amount, run: Run, forecast: Forecast) -> List<Term>? {
  spec offer = Offer { terms, guarantee, costs: run.costs, house: run.sellout(), forecast }

  // The venue's expected income holds.
  claim if result is some(new_terms) {
    expected_pence(forecast, new_terms, run.costs, offer.house, :venue)
      >= expected_pence(forecast, terms, run.costs, offer.house, :venue)
  }

  // The two sides are never told that there's no deal when there is one.
  claim (result is none) == offer.is_hopeless()

  // Every rate moves by the same shift, which gives the venue no more than it needs.
  claim if result is some(new_terms) {
    any shift in -10_000..=10_000 {
      new_terms == moved(terms, guarantee, shift) and offer.is_fair(shift)
    }
  }

  // Nothing else is slipped into the deal, and neither side gives way on both counts.
  claim if result is some(new_terms) {
    new_terms.size == terms.size and every i, term in terms {
      new_terms[i].id == term.id and offer.allows(term.clause, new_terms[i].clause)
    }
  }

  shift = try shift_for(terms, guarantee, run, forecast)
  adjusted(terms, guarantee, shift)
}

// The least guarantee, from the deal's own upwards, at which a share of 0% is enough. It's none if
// that's more than can be entered. Bisection will do, since a higher guarantee never pays less.
pub fn guarantee_without_share(terms: Terms, run: Run, forecast: Forecast) -> Amount? {
  spec own = guarantee_in(terms)?.amount else 0
  spec offer = Offer { terms, guarantee: own, costs: run.costs, house: run.sellout(), forecast }
  claim if result is some(least) { least >= own }
  claim every amount: Amount {
    amount < own or offer.needs_no_share_at(amount) == (result is some(least) and amount >= least)
  }

  target = forecast.expected_income(terms, run, :venue)
  var low = (guarantee_in(terms)?.amount else 0).units, high = max_amount.units + 1
  while low < high {
    invariant own.units <= low <= high <= max_amount.units + 1
    invariant every amount: Amount {
      if own.units <= amount.units < low { not offer.needs_no_share_at(amount) }
    }

    invariant every amount: Amount { amount.units < high or offer.needs_no_share_at(amount) }

    middle = (low + high) / 2
    proof no_share_stays_enough(offer, Pounds.units(middle))
    without_share = adjusted(terms, Pounds.units(middle), -whole_rate)
    if forecast.expected_income(without_share, run, :venue) >= target {
      high = middle
    } else {
      low = middle + 1
    }
  }

  Amount.of(Pounds.units(low))
}

fn adjusted(terms: [Term], guarantee: Amount, shift: Int) -> List<Term> {
  claim result == moved(terms, guarantee, shift)

  terms.map(term => Term { id: term.id, clause: adjusted_clause(term.clause, guarantee, shift) })
}

fn adjusted_clause(clause: Clause, amount: Amount, shift: Int) -> Clause {
  match clause {
    :guarantee(guarantee) => :guarantee(Guarantee { ..guarantee, amount })
    :percentage(scale) => :percentage(Scale {
      rate: shifted(scale.rate, shift),
      steps: scale.steps.map(step => Step { ..step, rate: shifted(step.rate, shift) }),
    })
    :fee(_) | :recovery(_) => clause
  }
}

fn shifted(rate: Rate, shift: Int) -> Rate {
  claim if shift >= 0 { result >= rate } else { result <= rate }

  Percentage.units((rate.units + shift).clamp(0, whole_rate))
}
