// Choosing, adding, naming and deleting deals.
import icons { Icon }
import widgets/tabs
import widgets/toasts
import ../desk
import ../rules/deal { DealId, find_deal, max_deals }
import ./inputs { AddButton, NameField }

pub view DealBar() {
  <div class="deal-bar">
    <tabs.Tabs
      id="deals"
      aria-label="Saved deals"
      items={desk.deals.map(deal => deal.id)}
      selected={desk.deal.id}
      on.select={desk.choose(value)}
    >
      view label(id) { <DealName id={id}/> }
    </tabs.Tabs>
    if desk.can_add_deal {
      <AddButton label="New deal" on.click={desk.add_deal("Untitled deal", [])}/>
    } else {
      <small class="muted">"{max_deals} of {max_deals} deals"</small>
    }
  </div>
}

// A deal's name, after a sample of its line on the charts.
pub view DealName(id: DealId) {
  deal = find_deal(desk.deals, id) else return

  <span class="deal-name deal-{id}">{deal.name}</span>
}

pub view DealHeading() {
  <div class="deal-heading">
    <NameField
      label="The deal’s name"
      name={desk.deal.name}
      on.set={desk.change_deal(deal => deal.name = value)}
    />
    <button
      class="ghost icon"
      aria-label="Copy this deal"
      data-tip="Copy this deal"
      disabled={not desk.can_add_deal}
      on.click={desk.add_deal(desk.deal.name, desk.deal.terms)}
    >
      <Icon name={icons.copy_plus}/>
    </button>
    <button
      class="ghost icon"
      aria-label="Delete this deal"
      data-tip="Delete this deal"
      disabled={desk.deals.size == 1}
      on.click={delete_deal()}
    >
      <Icon name={icons.trash_2}/>
    </button>
  </div>
}

fn delete_deal() {
  (id, name) = (desk.deal.id, desk.deal.name)
  if not desk.change(plan => plan.remove_deal(id)) { return }
  toasts.show("Deleted “{name}”. Undo brings it back.")
}
