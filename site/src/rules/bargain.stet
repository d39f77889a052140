// What a fair trade is. None of this is run. trade.stet is proved to agree with it.
import ./deal { Clause, Guarantee, Term, Terms }
import ./expectation { expected_pence }
import ./forecast { Forecast }
import ./money { Amount, Percentage, Rate }
import ./run { Costs, Sellout }
import ./scale { Scale, Step }

// The same terms in the same order, with this guarantee, and with every rate of the percentage
// moved by `shift` hundredths of a percent.
pub spec fn moved(terms: [Term], guarantee: Amount, shift: Int) -> [Term] {
  terms.map(term => Term { id: term.id, clause: moved_clause(term.clause, guarantee, shift) })
}

pub spec fn moved_clause(clause: Clause, amount: Amount, shift: Int) -> Clause {
  match clause {
    :guarantee(was) => :guarantee(Guarantee { amount, is_on_top: was.is_on_top })
    :percentage(was) => :percentage(Scale {
      rate: moved_rate(was.rate, shift),
      steps: was.steps.map(step => Step { above: step.above, rate: moved_rate(step.rate, shift) }),
    })
    :fee(_) | :recovery(_) => clause
  }
}

spec fn moved_rate(rate: Rate, shift: Int) -> Rate {
  if rate.units + shift <= 0 { return 0 }
  if rate.units + shift >= 10_000 { return 100 }
  Percentage.units(rate.units + shift)
}

// A new guarantee that's offered for a deal, with all that it's judged by.
pub spec data Offer {
  terms: Terms,
  guarantee: Amount,
  costs: Costs,
  house: Sellout,
  forecast: Forecast,
}

pub spec fn Offer.is_lower(self) -> Bool {
  any term in @terms { term.clause is :guarantee(was) and @guarantee < was.amount }
}

pub spec fn Offer.is_higher(self) -> Bool {
  any term in @terms { term.clause is :guarantee(was) and @guarantee > was.amount }
}

// With this shift, the venue expects at least what it did before.
pub spec fn Offer.holds_at(self, shift: Int) -> Bool {
  expected_pence(@forecast, moved(@terms, @guarantee, shift), @costs, @house, :venue)
    >= expected_pence(@forecast, @terms, @costs, @house, :venue)
}

// The rates rise only for a lower guarantee, and fall only for a higher one. The venue's expected
// income holds, and wouldn't at any lower rates.
pub spec fn Offer.is_fair(self, shift: Int) -> Bool {
  least = if @is_higher() { -10_000 } else { 0 }
  most = if @is_lower() { 10_000 } else { 0 }
  least <= shift <= most and @holds_at(shift) and every less in least..shift { not @holds_at(less) }
}

// The guarantee goes down, and no rise in the rates would make up for that.
pub spec fn Offer.is_hopeless(self) -> Bool {
  @is_lower() and every shift in 0..=10_000 { not @holds_at(shift) }
}

// With this guarantee in its place, the venue's expected income would hold on a share of 0%.
pub spec fn Offer.needs_no_share_at(self, guarantee: Amount) -> Bool {
  Offer { ..self, guarantee }.holds_at(-10_000)
}

// What either side would check before it signed, said without `moved`. The guarantee is the one
// that was offered, the steps keep their thresholds, and no rate moves the wrong way.
pub spec fn Offer.allows(self, before: Clause, after: Clause) -> Bool {
  match before {
    :fee(_) | :recovery(_) => after == before
    :guarantee(was) => after == :guarantee(Guarantee { ..was, amount: @guarantee })
    :percentage(was) => after is :percentage(now)
      and @allows_rate(was.rate, now.rate)
      and now.steps.size == was.steps.size
      and every i, step in was.steps {
        now.steps[i].above == step.above and @allows_rate(step.rate, now.steps[i].rate)
      }
  }
}

spec fn Offer.allows_rate(self, before: Rate, after: Rate) -> Bool {
  (after <= before or @is_lower()) and (after >= before or @is_higher())
}
