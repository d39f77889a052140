// Where each side enters what the run costs it.
import widgets/toasts
import ../desk
import ../numbers { pounds }
import ../rules/run { Cost, Side, max_costs }
import ./inputs { AddButton, MoneyField, NameField, RemoveButton }

pub view CostsEditor() {
  <p class="hint">
    "These are for the whole run. Each side pays its own, unless a term of the deal recovers one from the takings."
  </p>
  for side in Side.all { <CostsOf side={side}/> }
}

view CostsOf(side: Side) {
  <div class="entries costs" tabindex="-1">
    <div class="entry headings">
      <h3>"{side.label}’s costs"</h3>
      <span class="total">{pounds(desk.run.costs_of(side))}</span>
    </div>
    for cost in desk.run.costs if cost.side == side { <CostRow cost={cost}/> }
    <AddButton
      label="Add a {side.name} cost"
      disabled={desk.run.costs.size == max_costs}
      on.click={desk.change(plan => plan.add_cost(side))}
    />
  </div>
}

view CostRow(cost: Cost) {
  <div class="entry">
    <NameField
      label="Name of {cost.name}"
      name={cost.name}
      on.set={save(Cost { ..cost, name: value })}
    />
    <MoneyField
      label={cost.name}
      amount={cost.amount}
      on.set={save(Cost { ..cost, amount: value })}
    />
    <RemoveButton what={cost.name} on.click={remove(cost)}/>
  </div>
}

fn save(cost: Cost) { desk.change(plan => plan.replace_cost(cost)) }

fn remove(cost: Cost) {
  affected = desk.deals.count(deal => deal.terms.any(term => term.recovers(cost.id)))
  if not desk.change(plan => plan.remove_cost(cost.id)) { return }
  if affected > 0 {
    toasts.show("Removed {cost.name}, and its recovery from {affected.with_noun("deal", "deals")}.")
  }
}
