// Trades the guarantee against the percentage, so that the venue's expected income holds.
import ./deal { Clause, Guarantee, Term, guarantee_in }
import ./forecast { Forecast }
import ./money { Amount, Percentage, Pounds, Rate, whole_rate }
import ./run { Run }
import ./scale { Scale, Step }

// How far every rate has to move for a new guarantee, in hundredths of a percent. It's none if the
// venue would expect less than it does now, even with a share of 100%.
fn shift_for(terms: [Term], guarantee: Amount, run: Run, forecast: Forecast) -> Int? {
  spec before = forecast.expected_income(terms, run, :venue)
  spec least = shift_limits(terms, guarantee).0
  spec most = shift_limits(terms, guarantee).1

  // The venue's expected income holds, and wouldn't at a hundredth of a percent less.
  claim if result is some(shift) {
    income_with(terms, guarantee, shift, run, forecast) >= before
      and (shift == least or income_with(terms, guarantee, shift - 1, run, forecast) < before)
  }

  claim (result is none) == (income_with(terms, guarantee, most, run, forecast) < before)

  // Neither side gives way on both the guarantee and the percentage.
  claim if result is some(shift) and guarantee_in(terms) is some(current) {
    (if guarantee <= current.amount { shift >= 0 })
      and (if guarantee >= current.amount { shift <= 0 })
  }

  target = forecast.expected_income(terms, run, :venue)
  var (low, high) = shift_limits(terms, guarantee)
  if income_with(terms, guarantee, high, run, forecast) < target { return none }
  while low < high {
    middle = (low + high).floor_div(2)
    if income_with(terms, guarantee, middle, run, forecast) >= target {
      high = middle
    } else {
      low = middle + 1
    }
  }

  high
}

fn shift_limits(terms: [Term], guarantee: Amount) -> (Int, Int) {
  current = guarantee_in(terms)?.amount else guarantee
  (
    if guarantee > current { -whole_rate } else { 0 },
    if guarantee < current { whole_rate } else { 0 },
  )
}

fn income_with(
  terms: [Term],
  guarantee: Amount,
  shift: Int,
  run: Run,
  forecast: Forecast,
) -> Pounds {
  forecast.expected_income(adjusted(terms, guarantee, shift), run, :venue)
}

// The same terms with a new guarantee, and the percentage that makes up for it.
pub fn traded(terms: [Term], guarantee: Amount, run: Run, forecast: Forecast) -> List<Term>? {
  claim if result is some(new_terms) {
    forecast.expected_income(new_terms, run, :venue) >= forecast.expected_income(terms, run, :venue)
  }

  adjusted(terms, guarantee, try shift_for(terms, guarantee, run, forecast))
}

fn adjusted(terms: [Term], guarantee: Amount, shift: Int) -> List<Term> {
  // A trade keeps the terms in their order, and leaves the fees and recoveries alone.
  claim result.size == terms.size
  claim every i, term in terms {
    result[i].id == term.id and match term.clause {
      :fee(_) | :recovery(_) => result[i].clause == term.clause
      :guarantee(was) => result[i].clause == :guarantee(Guarantee { ..was, amount: guarantee })
      :percentage(_) => result[i].clause is :percentage(_)
    }
  }

  terms.map(term => Term { id: term.id, clause: adjusted_clause(term.clause, guarantee, shift) })
}

fn adjusted_clause(clause: Clause, amount: Amount, shift: Int) -> Clause {
  match clause {
    :guarantee(guarantee) => :guarantee(Guarantee { ..guarantee, amount })
    :percentage(scale) => :percentage(Scale {
      rate: shifted(scale.rate, shift),
      steps: scale.steps.map(step => Step { ..step, rate: shifted(step.rate, shift) }),
    })
    :fee(_) | :recovery(_) => clause
  }
}

fn shifted(rate: Rate, shift: Int) -> Rate {
  claim if shift >= 0 { result >= rate } else { result <= rate }

  Percentage.units((rate.units + shift).clamp(0, whole_rate))
}
