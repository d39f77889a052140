// The search for room in the chosen deal. It can take a while, so it's done in a worker.
import worker
import ./desk
import ./haggling
import ./rules/deal { guarantee_in }
import ./rules/money { Amount }
import ./rules/room { Search, Trials, nearest_that_suits, stretches }

live wanted: Search? = if desk.has_figures
    and haggling.can_trade
    and not desk.red_lines.are_blank() {
  Search {
    start: haggling.start,
    run: desk.run,
    forecast: desk.forecast,
    notches: haggling.notches,
  }
} else {
  none
}

// `trials` is none if the browser couldn't start a worker.
data Answer { search: Search, trials: Trials? }

var latest: Answer? = none

// Dragging the forecast changes the search many times a second, and each stop costs a worker.
const pause = 100ms

task find_room {
  restart on @wanted

  search = copy @wanted else return
  await sleep(pause)
  found = await worker.run(() => search.trials())
  @latest = Answer { search, trials: found }
}

// An answer stands only while its figures do, so an old one goes in the same moment that they
// change.
live standing: Answer? = if @latest?.search == @wanted { @latest } else { none }

pub live trials: Trials? = @standing?.trials
pub live has_failed = @standing is not none and @trials is none
pub live suiting = stretches(@trials else [], desk.red_lines)

// Where to go, if the deal as it stands crosses a line and something suits.
pub live way_out: Amount? = if not desk.crossings.is_empty()
    and guarantee_in(desk.deal.terms) is some(own) {
  nearest_that_suits(@trials else [], desk.red_lines, own.amount)
} else {
  none
}
