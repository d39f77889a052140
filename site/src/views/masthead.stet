import icons { Icon }
import ../desk
import ./sharing { ShareButton }

pub view Masthead() {
  live size =
    "{desk.run.seats.with_noun("seat", "seats")} · {desk.run.shows().with_noun("show", "shows")}"

  <header class="masthead dark">
    <Icon name={icons.drama}/>
    <hgroup>
      <h1>"Box Office Deal Comparer"</h1>
      <p>"{desk.run.title} · {@size}"</p>
    </hgroup>
    <div class="row">
      <button
        class="ghost icon"
        aria-label="Undo"
        data-tip="Undo"
        disabled={not desk.can_undo}
        on.click={desk.step_back()}
      >
        <Icon name={icons.undo_2}/>
      </button>
      <button
        class="ghost icon"
        aria-label="Redo"
        data-tip="Redo"
        disabled={not desk.can_redo}
        on.click={desk.step_forward()}
      >
        <Icon name={icons.redo_2}/>
      </button>
      <ShareButton/>
    </div>
  </header>
}
