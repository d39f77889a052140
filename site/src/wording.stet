// How the page names a term, explains what it paid, and words red lines and what suits them.
import ./numbers { exact, percent, pounds, ticket_count }
import ./rules/deal { Charge, Clause, Guarantee, Recovery }
import ./rules/ledger { Ledger }
import ./rules/red_lines { Crossing }
import ./rules/room { Stretch }
import ./rules/run { Run, Sales }
import ./rules/scale { Scale }
import ./rules/settlement { Line }

pub fn title_of(clause: Clause, run: Run) -> Text {
  match clause {
    :fee(fee) => fee.name
    :guarantee(_) => "Guarantee"
    :recovery(recovery) => "Recover {run.cost(recovery.cost)?.name else "an unlisted cost"}"
    :percentage(_) => "Venue’s percentage"
  }
}

// For example, "40%, then 30% above £20,000".
fn describe_scale(scale: Scale) -> Text {
  ([percent(scale.rate)] + describe_steps(scale)).join(", ")
}

pub fn describe_steps(scale: Scale) -> List<Text> {
  scale.steps.map(step => "then {percent(step.rate)} above {pounds(step.above)}")
}

// Shows a line's working, so that either side can check it.
pub fn explain(line: Line, run: Run, sales: Sales) -> Text {
  match line.term.clause {
    :fee(fee) => explain_fee(fee.charge, line.opening, sales)
    :guarantee(guarantee) => explain_guarantee(guarantee, line.opening)
    :recovery(recovery) => explain_recovery(recovery, line, run)
    :percentage(scale) => explain_percentage(scale, line.opening)
  }
}

fn explain_fee(charge: Charge, opening: Ledger, sales: Sales) -> Text {
  match charge {
    :of_takings(rate) => "{percent(rate)} of the takings"
    :of_remainder(rate) => "{percent(rate)} of the {pounds(max(opening.pot, 0))} left"
    :per_ticket(amount) => "{pounds(amount)} each on {ticket_count(sales.tickets)}"
    :flat(_) => "A flat fee"
  }
}

fn explain_guarantee(guarantee: Guarantee, opening: Ledger) -> Text {
  if guarantee.is_on_top or opening.rent == 0 { return "Due whatever the takings" }
  if opening.rent >= guarantee.amount {
    return "The percentage has already met the {pounds(guarantee.amount)}"
  }

  "Tops the percentage up to {pounds(guarantee.amount)}"
}

fn explain_recovery(recovery: Recovery, line: Line, run: Run) -> Text {
  cost = run.cost(recovery.cost) else return "Nothing to recover"
  if line.payment.amount == cost.amount { return "Recovered in full" }
  reason = if recovery.cap == line.payment.amount { "Capped" } else { "The money ran out" }
  "{reason}, so {pounds(cost.amount - line.payment.amount)} isn’t recovered"
}

fn explain_percentage(scale: Scale, opening: Ledger) -> Text {
  share = scale.share_of(opening.shareable())
  working = "{describe_scale(scale)}. On {pounds(opening.shareable())} that’s {pounds(share)}"
  if opening.rent == 0 { return working }
  if share <= opening.rent { return "{working}, which the guarantee has already covered" }
  "{working}, less the {pounds(opening.rent)} guarantee"
}

// A shortfall is set against what the company has recovered, so by itself it isn't what's owed.
pub fn explain_shortfall(closing: Ledger) -> Text {
  if closing.pot >= 0 or closing.company_costs == 0 { return "" }
  outcome = if closing.debt() > 0 {
    "owes {exact(closing.debt())}"
  } else {
    "is left with {exact(closing.company())}"
  }

  "After the {exact(closing.company_costs)} that it recovered, the company {outcome}"
}

// For example, "crosses the company’s line on its worst loss (£9,000)".
pub fn describe_crossings(crossings: [Crossing]) -> Text {
  if crossings.is_empty() { return "crosses no red line" }
  "crosses {listed(crossings.map(describe_crossing))}"
}

fn describe_crossing(crossing: Crossing) -> Text {
  match crossing {
    :loss(side, most) => "the {side.name}’s line on its worst loss ({pounds(most)})"
    :chance(side, most) => "the {side.name}’s line on its chance of a loss ({most}%)"
  }
}

// For example, "£0 to £5,550 and £7,500 suit".
pub fn describe_stretches(found: [Stretch]) -> Text {
  if found.is_empty() { return "None suits" }
  "{listed(found.map(describe_stretch))} {if found.size == 1 { "suits" } else { "suit" }}"
}

fn describe_stretch(stretch: Stretch) -> Text {
  if stretch.low == stretch.high { return pounds(stretch.low) }
  "{pounds(stretch.low)} to {pounds(stretch.high)}"
}

// "A", "A and B", or "A, B and C".
fn listed(items: [Text]) -> Text {
  if items.size <= 1 { return items.join("") }
  "{items[..items.size - 1].join(", ")} and {items[items.size - 1]}"
}
