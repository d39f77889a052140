// The chosen deal's stack of terms, which can be added to and put in any order.
import browser
import icons { Icon }
import extra/sortable { Sortable }
import widgets/menus
import ../desk
import ../rules/deal { Clause, Fee, Guarantee, Recovery, Term, repeats }
import ../rules/names { Id }
import ../rules/run { Side }
import ../rules/scale { Scale }
import ../wording { title_of }
import ./clause_fields { ClauseFields }
import ./deal_bar { DealHeading }
import ./inputs { RemoveButton }
import ./pressing { let_swipes_scroll }

pub view TermsEditor() {
  <DealHeading/>
  <p class="hint">
    "The takings go in at the top. Each term is paid in turn, and the company gets what’s left. Drag a handle to change the order. With a finger, hold it for a moment first."
  </p>
  if desk.deal.terms.is_empty() {
    <p class="summary">"There are no terms yet, so the company keeps everything."</p>
  } else {
    <Sortable
      class="terms"
      label="Terms, in order"
      items={desk.deal.terms}
      id={term => term.id}
      name={term => title_of(term.clause, desk.run)}
      by_handle_only
      on.move={reorder(value)}
      on.mount={let_swipes_scroll(element)}
    >
      view row(term) { <TermCard term={term}/> }
    </Sortable>
  }
  <AddTermMenu/>
}

fn reorder(move: sortable.Move<Id>) {
  var terms: List<Term> = desk.deal.terms
  move.apply(edit terms, term => term.id)
  desk.change_deal(deal => deal.terms = terms)
}

view TermCard(term: Term) {
  live title = title_of(term.clause, desk.run)

  place = desk.deal.terms.find_where(other => other.id == term.id) else return

  <div class="term {payee_class(term.clause)}" tabindex="-1">
    <header>
      <h3>"{place + 1}. {@title}"</h3>
      <RemoveButton what={@title} on.click={desk.change_deal(deal => deal.remove_term(term.id))}/>
    </header>
    <ClauseFields
      clause={term.clause}
      on.set={desk.change_deal(deal => deal.reword(term.id, value))}
    />
  </div>
}

fn payee_class(clause: Clause) -> Literal {
  match clause {
    :fee(_) => "fees"
    :recovery(recovery) if desk.run.cost(recovery.cost)?.side == :company => "company"
    else => "venue"
  }
}

view AddTermMenu() {
  <menus.Menu class="add">
    view label() { <Icon name={icons.plus}/>"Add a term" }
    <AddTerm label="Outside fee" clause={:fee(Fee { name: "Royalties", charge: :of_takings(3) })}/>
    <AddTerm label="Guaranteed minimum" clause={:guarantee(Guarantee { amount: 1000 })}/>
    <AddTerm label="Stepped percentage" clause={:percentage(Scale { rate: 40 })}/>
    if desk.run.costs.is_empty() {
      <menus.MenuItem disabled>
        "Recover a cost" <small>" (add one under Costs first)"</small>
      </menus.MenuItem>
    }
    for side in Side.all if desk.run.costs.any(cost => cost.side == side) {
      <menus.Submenu>
        view label() { "Recover a {side.name} cost" }
        for cost in desk.run.costs if cost.side == side {
          <AddTerm label={cost.name} clause={:recovery(Recovery { cost: cost.id })}/>
        }
      </menus.Submenu>
    }
  </menus.Menu>
}

view AddTerm(label: Str, clause: Clause) {
  <menus.MenuItem
    disabled={not desk.deal.can_take(clause)}
    on.click={desk.change_deal(deal => deal.add_term(clause))}
  >
    {label}
    if desk.deal.terms.any(term => repeats(term.clause, clause)) {
      <small>" (already a term)"</small>
    }
  </menus.MenuItem>
}
