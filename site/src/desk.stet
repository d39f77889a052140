// The page's state: the saved plan, and which part of it is being looked at.
import storage
import extra/undo { History }
import widgets/toasts
import ./rules/break_even { milestones, ticket_limit }
import ./rules/deal { Deal, DealId, Terms, find_deal, max_deals }
import ./rules/money { rounded }
import ./rules/names { Name }
import ./rules/plan { Plan }
import ./rules/risk { Risks, risks_under }
import ./sample { sample_plan }

var history = History<Plan>.new(max_steps: 200)

// The slider that made the latest change, if one did.
var last_slider: Text? = none

// Undo would erase another tab's work, so a change from there clears the history.
live saved = storage.slot("plan", sample_plan, on.outside_change: @history.clear())
var chosen_id: DealId = 0

// Views read the plan's parts and never the whole, so that a new red line doesn't redo slow
// figures.
live current = @saved.value
pub live run = @current.run
pub live deals = @current.deals
pub live forecast = @current.forecast
pub live red_lines = @current.red_lines
pub live sellout = @run.sellout()

// A run over the limit can be edited, but nothing may read its deals' figures.
pub live has_figures = @sellout.tickets <= ticket_limit

// The chosen deal may have gone, by an undo or in another tab.
pub live deal = find_deal(@deals, @chosen_id) else @deals[0]
pub live turning_points = milestones(@deal.terms, @run)
pub live risks = risks_of(@deal.terms)
pub live crossings = @red_lines.crossed_by(@risks)

pub fn risks_of(terms: Terms) -> Risks { risks_under(terms, @run, @forecast) }

// These two are for haggling.stet, which is where a view asks about the chosen deal's trade.
pub fn starting_terms(deal: Deal) -> Terms { @current.starting_terms(deal) }

pub fn is_out_of_date(deal: Deal) -> Bool { @current.is_out_of_date(deal) }

pub fn choose(id: DealId) { @chosen_id = id }

// The audience that's being looked at is kept as a fraction, so it follows a change of seats.
var picked: (Int, Int)? = none

pub live audience = if @picked is some((tickets, capacity)) {
  rounded(tickets * @sellout.tickets, capacity)
} else {
  @sellout.tickets_at(@forecast.likeliest)
}

pub live sales = @sellout.sales(@audience)

pub fn pick_audience(tickets: Int) { @picked = (tickets, @sellout.tickets) }

// For a dialog that offers Undo as the way back.
pub const undo_limit = "until you reload or close this tab, or make a change in another tab"

pub live can_undo = @history.can_undo()
pub live can_redo = @history.can_redo()
pub live is_unreadable = @saved.is_unreadable
pub live has_own_work = @current != sample_plan

pub fn plan_to_send() -> Plan { @current.as_sent() }

// Red lines are kept, so they aren't work that a link would replace.
pub fn would_lose_work(sent: Plan) -> Bool {
  @current != @current.after_opening(sample_plan) and @current != @current.after_opening(sent)
}

// A tab that was frozen can miss another's save. Each change is worked out from what's on the
// screen, so one that's made then would erase the other tab's work.
fn missed_a_save() -> Bool {
  shown = copy @current
  @saved.read_again()
  if @current == shown { return false }
  toasts.show(
    "These deals were changed in another tab. Check them, and try that again.",
    kind: :error,
  )
  true
}

// Every change to the plan goes through here, to be saved and to become a step that can be undone.
// Changes that come from one slider, one after another, are a single step. Returns false if the
// change was refused, and the person has been told why.
pub fn change(make_change: fn(edit Plan), slider: Text? = none) -> ignorable Bool {
  if missed_a_save() { return false }
  var next = copy @current
  make_change(edit next)
  if next == @current { return true }
  is_same_step = slider is not none and slider == @last_slider and @can_undo and not @can_redo
  if not is_same_step { @history.record(@current) }
  @last_slider = slider
  @saved.set(next)
  true
}

pub fn change_deal(make_change: fn(edit Deal), slider: Text? = none) -> ignorable Bool {
  var next = copy @deal
  make_change(edit next)
  change(plan => plan.replace_deal(next), slider: slider)
}

pub live can_add_deal = @deals.size < max_deals

pub fn add_deal(name: Name, terms: Terms) {
  if change(plan => plan.add_deal(name, terms)) { choose_newest() }
}

pub fn choose_newest() { choose(@deals[@deals.size - 1].id) }

pub fn step_back() {
  if missed_a_save() { return }
  var shown = copy @current
  if @history.undo(edit shown) { @saved.set(shown) }
}

pub fn step_forward() {
  if missed_a_save() { return }
  var shown = copy @current
  if @history.redo(edit shown) { @saved.set(shown) }
}
