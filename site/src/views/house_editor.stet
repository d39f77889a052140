// Where the seats, prices and discounts are entered.
import ../desk
import ../numbers { exact, pounds, ticket_count }
import ../rules/money { Rate, max_ticket_amount }
import ../rules/run { Discount, Discounts, Price, max_discounts, max_prices, max_seats, max_shows }
import ./inputs { AddButton, CountField, MoneyField, NameField, RateField, RemoveButton, refuse }

fn change_prices(make_change: fn(edit List<Price>)) {
  var prices: List<Price> = desk.run.prices
  make_change(edit prices)
  desk.change(plan => plan.set_prices(prices))
}

fn change_discounts(make_change: fn(edit List<Discount>)) {
  var discounts: List<Discount> = desk.run.discounts
  make_change(edit discounts)
  valid = Discounts.of(discounts)
    else return refuse("Together, the discounts can’t cover more than 100% of the tickets.")
  desk.change(plan => plan.set_discounts(valid))
}

fn add_price() {
  change_prices(all => all.push(Price { name: "Price {all.size + 1}", shows: 1, ticket: 10 }))
}

fn add_discount() {
  change_discounts(all => all.push(Discount {
    name: "Discount {all.size + 1}",
    off: 10,
    take_up: 0,
  }))
}

pub view HouseEditor() {
  <div class="house">
    <label>
      "Show"
      <NameField
        label="Show"
        name={desk.run.title}
        on.set={desk.change(plan => plan.set_title(value))}
      />
    </label>
    <label>
      "Seats"
      <CountField
        label="Seats"
        count={desk.run.seats}
        most={max_seats}
        on.set={desk.change(plan => plan.set_seats(value))}
      />
    </label>
  </div>
  <div class="entries" tabindex="-1">
    <div class="entry headings"><h3>"Prices"</h3><span>"Shows"</span><span>"Full price"</span></div>
    // With the size in its key, a row never takes over a removed row's button or half-typed field.
    for at, price in desk.run.prices key (at, desk.run.prices.size) {
      <PriceRow at={at} price={price}/>
    }
    <AddButton
      label="Add a price"
      disabled={desk.run.prices.size == max_prices}
      on.click={add_price()}
    />
  </div>
  <div class="entries" tabindex="-1">
    <div class="entry headings">
      <h3>"Discounts"</h3><span>"Off"</span><span>"Of tickets"</span>
    </div>
    for at, discount in desk.run.discounts key (at, desk.run.discounts.size) {
      <DiscountRow at={at} discount={discount}/>
    }
    if desk.run.discounts.is_empty() { <p class="hint">"Everyone pays full price."</p> }
    <AddButton
      label="Add a discount"
      disabled={desk.run.discounts.size == max_discounts}
      on.click={add_discount()}
    />
  </div>
  <p class="summary">
    "A sellout is {ticket_count(desk.sellout.tickets)} and takes {pounds(desk.sellout.takings)}. "
    "The average ticket brings in {exact(desk.sellout.sales(1).takings)}."
  </p>
}

view PriceRow(at: Int, price: Price) {
  <div class="entry">
    <NameField
      label="Name of price {at + 1}"
      name={price.name}
      on.set={change_prices(all => all[at].name = value)}
    />
    <CountField
      label="{price.name} shows"
      count={price.shows}
      most={max_shows}
      on.set={change_prices(all => all[at].shows = value)}
    />
    <MoneyField
      label="{price.name} full price"
      amount={price.ticket}
      most={max_ticket_amount}
      on.set={change_prices(all => all[at].ticket = value)}
    />
    <RemoveButton
      what={price.name}
      disabled={desk.run.prices.size == 1}
      on.click={change_prices(all => _ = all.remove(at))}
    />
  </div>
}

view DiscountRow(at: Int, discount: Discount) {
  <div class="entry">
    <NameField
      label="Name of discount {at + 1}"
      name={discount.name}
      on.set={change_discounts(all => all[at].name = value)}
    />
    <RateField
      label="{discount.name} discount"
      rate={discount.off}
      on.set={change_discounts(all => all[at].off = value)}
    />
    <RateField
      label="{discount.name} share of tickets"
      rate={discount.take_up}
      on.set={change_discounts(all => all[at].take_up = value)}
    />
    <RemoveButton what={discount.name} on.click={change_discounts(all => _ = all.remove(at))}/>
  </div>
}
