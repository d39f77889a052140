// The facts about a run that hold whichever deal is struck: its seats, prices, discounts and costs.
import ./money { Amount, Pounds, Rate, TicketAmount, max_ticket_amount, rounded, whole_rate }
import ./names { Id, Name }

pub table Side | label: Str {
  company      | "Company"
  venue        | "Venue"
}

// These are far beyond any fringe run. They keep the sums within an Int.
pub const max_seats = 10_000
pub const max_shows = 200
pub const max_prices = 12
pub const max_discounts = 12
pub const max_costs = 60

pub type Seats = Int where 1 <= it <= max_seats
pub type Shows = Int where 1 <= it <= max_shows

// Some of the run's shows, such as its previews, and what a full-price ticket to one costs.
pub data Price { name: Name, shows: Shows, ticket: TicketAmount }
pub type Prices = List<Price> where 1 <= it.size <= max_prices

// `take_up` is the part of all tickets that get this discount. No ticket gets two.
pub data Discount { name: Name, off: Rate, take_up: Rate }

pub type Discounts = List<Discount>
  where it.size <= max_discounts and it.sum(discount => discount.take_up.units) <= whole_rate

// A bill that one side pays itself. A deal may let that side recover it from the takings.
pub data Cost { key id: Id, name: Name, side: Side, amount: Amount }

pub type Costs = List<Cost>
  where it.size <= max_costs and every i in 0..it.size {
    every j in 0..i { it[i].id != it[j].id }
  }

pub data Run {
  title: Name = "",
  seats: Seats,
  prices: Prices,
  discounts: Discounts = [],
  costs: Costs = [],
}

pub fn Run.shows(self) -> Int { @prices.sum(price => price.shows) }

pub fn Run.cost(self, id: Id) -> Cost? { @costs.first_where(cost => cost.id == id) }

pub fn Run.costs_of(self, side: Side) -> Pounds {
  claim result.units == @costs.sum(cost => if cost.side == side { cost.amount.units } else { 0 })

  @costs.filter(cost => cost.side == side).sum(cost => cost.amount)
}

// No bill is left out, or counted against both sides.
pub proof fn Run.costs_are_borne_once(self) {
  claim @costs_of(:venue).units + @costs_of(:company).units == @costs.sum(cost => cost.amount.units)
}

// These follow from the limits above, and let a proof show that a share of a sellout can't
// overflow.
const max_tickets = max_seats * max_shows * max_prices
const max_takings: Pounds = max_ticket_amount * max_tickets

// What a run sells when every seat is filled. `face_value` is before discounts.
pub data Sellout { tickets: Int, face_value: Pounds, takings: Pounds }
  where 0 < tickets <= max_tickets and 0 <= takings <= max_takings

pub fn Run.sellout(self) -> Sellout {
  // Every seat is sold at every show, at that show's price.
  claim result.tickets == @prices.sum(price => @seats * price.shows)
  claim result.face_value.units == @prices.sum(price => @seats * price.shows * price.ticket.units)

  // Each discount comes off its own part of the tickets. Their total is right to the nearest penny.
  // Two rates multiplied are in hundred-millionths.
  spec part_off = @discounts.sum(discount => discount.take_up.units * discount.off.units)
  spec pence_off = result.face_value.units - result.takings.units
  claim (pence_off * 100_000_000 - result.face_value.units * part_off).abs() <= 50_000_000

  // Discounts never add to the takings, or take them below nothing, on any run that can be entered.
  claim 0 <= result.takings <= result.face_value
  claim never panics

  proof sum_bounds(
    @prices,
    price => price.ticket.units * price.shows,
    0,
    max_ticket_amount.units * max_shows,
  )
  face_value = @prices.sum(price => price.ticket * price.shows) * @seats
  Sellout {
    tickets: @seats * @shows(),
    face_value,
    takings: face_value - given_away(face_value, @discounts),
  }
}

// The discounts are rounded together. One at a time, they could come to more than the face value.
fn given_away(face_value: Pounds, discounts: Discounts) -> Pounds {
  claim if face_value >= 0 { 0 <= result <= face_value }

  proof sum_le(
    discounts,
    discount => discount.off.units * discount.take_up.units,
    discount => whole_rate * discount.take_up.units,
  )
  whole = whole_rate * whole_rate
  part = discounts.sum(discount => discount.off.units * discount.take_up.units)
  prove 0 <= part <= whole
  Pounds.units(Int((i128(face_value.units) * part + whole / 2) / whole))
}

// What the box office has sold over the whole run.
pub data Sales { tickets: Int, takings: Pounds } where tickets >= 0 and takings >= 0

// A smaller audience has the same mix of prices and discounts as a sellout does.
pub fn Sellout.sales(self, tickets: Int) -> Sales {
  require tickets >= 0

  // The takings are in proportion, to within half a penny.
  claim result.tickets == tickets
  claim (result.takings.units * @tickets - @takings.units * tickets).abs() * 2 <= @tickets

  Sales { tickets, takings: @scaled(@takings, tickets) }
}

// The part of a sellout's `amount` that comes from this many tickets.
pub fn Sellout.scaled(self, amount: Pounds, tickets: Int) -> Pounds {
  // The result is within half a penny of the exact answer.
  claim (result.units * @tickets - amount.units * tickets).abs() * 2 <= @tickets

  // Taking the whole pence for each ticket first keeps the product small.
  (each, odd) = (amount.units / @tickets, amount.units % @tickets)
  Pounds.units(each * tickets + rounded(odd * tickets, @tickets))
}

pub type Fullness = Int where 0 <= it <= 100

// How many tickets fill this percentage of the seats.
pub fn Sellout.tickets_at(self, fullness: Fullness) -> Int {
  // That's to the nearest ticket.
  claim -50 < result * 100 - @tickets * fullness <= 50

  rounded(@tickets * fullness, 100)
}

pub fn Sellout.sales_at(self, fullness: Fullness) -> Sales { @sales(@tickets_at(fullness)) }
