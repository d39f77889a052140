// The page's state: the saved plan, and which part of it is being looked at.
import storage
import ./rules/break_even { milestones }
import ./rules/money { rounded }
import ./rules/plan { DealId }
import ./sample { sample_plan }

live saved = storage.slot("plan", sample_plan)
var chosen_id: DealId = 0

pub live current = @saved.value
pub live run = @current.run
pub live sellout = @run.sellout()

// The chosen deal may have gone, by an undo or in another tab.
pub live deal = @current.deals.first_where(other => other.id == @chosen_id) else @current.deals[0]
pub live turning_points = milestones(@deal.terms, @run)

pub fn choose(id: DealId) { @chosen_id = id }

// The audience that's being looked at is kept as a fraction, so it follows a change of seats.
var picked: (Int, Int)? = none

pub live audience = if @picked is some((tickets, capacity)) {
  rounded(tickets * @sellout.tickets, capacity)
} else {
  @sellout.tickets_at(@current.forecast.likeliest)
}

pub live sales = @sellout.sales(@audience)

pub fn pick_audience(tickets: Int) { @picked = (tickets, @sellout.tickets) }
