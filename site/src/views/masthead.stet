// The page's title, and the buttons that act on the whole plan.
import icons { Icon }
import widgets/dialog
import widgets/menus
import ../desk
import ../rules/plan { Plan }
import ../sample { blank_plan, sample_plan }
import ./sharing { ShareButton }

pub view Masthead() {
  live size =
    "{desk.run.seats.with_noun("seat", "seats")} · {desk.run.shows().with_noun("show", "shows")}"

  <header class="masthead dark">
    <Icon name={icons.drama}/>
    <hgroup>
      <h1>"Box Office Deal Comparer"</h1>
      <p>"{desk.run.title} · {@size}"</p>
    </hgroup>
    <div class="row">
      <button
        class="ghost icon"
        aria-label="Undo"
        data-tip="Undo"
        disabled={not desk.can_undo}
        on.click={desk.step_back()}
      >
        <Icon name={icons.undo_2}/>
      </button>
      <button
        class="ghost icon"
        aria-label="Redo"
        data-tip="Redo"
        disabled={not desk.can_redo}
        on.click={desk.step_forward()}
      >
        <Icon name={icons.redo_2}/>
      </button>
      <ShareButton/>
      <menus.Menu class="ghost">
        view label() { "Start over" }
        <menus.MenuItem on.click={start_over(blank_plan)}>"With a blank run"</menus.MenuItem>
        <menus.MenuItem on.click={start_over(sample_plan)}>"With the sample"</menus.MenuItem>
      </menus.Menu>
    </div>
  </header>
}

action start_over(fresh: Plan) {
  skip if running

  detail = "This replaces your run and all its deals, and clears any red lines. Undo brings them back {desk.undo_limit}."
  if desk.has_own_work
      and not await dialog.confirm(
        "Start over?",
        detail: detail,
        accept: "Replace them",
        is_destructive: true,
      ) {
    return
  }

  desk.change(plan => plan = fresh)
}
