// The tabs that choose a deal.
import widgets/tabs
import ../desk
import ../rules/plan { DealId }

pub view DealBar() {
  <div class="deal-bar">
    <tabs.Tabs
      id="deals"
      aria-label="Saved deals"
      items={desk.current.deals.map(deal => deal.id)}
      selected={desk.deal.id}
      on.select={desk.choose(value)}
    >
      view label(id) { <DealName id={id}/> }
    </tabs.Tabs>
  </div>
}

// A deal's name, after a sample of its line on the charts.
pub view DealName(id: DealId) {
  deal = desk.current.deals.first_where(other => other.id == id) else return

  <span class="deal-name deal-{id}">{deal.name}</span>
}
