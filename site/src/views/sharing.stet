// Copies a link to the plan, and opens one that has been sent.
import browser
import icons { Icon }
import router
import widgets/dialog
import widgets/toasts
import ../desk
import ../link { link_to, marker, plan_in }
import ../rules/plan { Plan }

// The clipboard is behind a port of our own, since a test can't make the browser's refuse a copy.
pub port Copier {
  write(text: Str) within forever -> copied | refused
}

pub data BrowserCopier {}

pub BrowserCopier is Copier {
  fn write(self, text: Str) -> Copier.write {
    if await Clipboard.write(text) { :copied } else { :refused }
  }
}

pub view ShareButton() {
  // The link is shown if the browser won't copy it.
  var uncopied: Text? = none

  action copy_link() {
    skip if running

    address = link_to(desk.plan_to_send(), browser.window.location.href)
    if await Copier.write(address) is :copied {
      toasts.show("Link copied. It shows every deal, and both sides’ costs.", kind: :success)
    } else {
      @uncopied = address
    }
  }

  <button class="ghost" on.click={copy_link()}><Icon name={icons.link}/>"Copy link"</button>
  if @uncopied is some(address) {
    <dialog.Dialog aria-label="Link to these deals" on.close={@uncopied = none}>
      <label>
        "Copy this link. It shows every deal, and both sides’ costs."
        <input readonly value={address}/>
      </label>
      <footer><button on.click={@uncopied = none}>"Done"</button></footer>
    </dialog.Dialog>
  }
}

pub view LinkOpener() {
  // A plan from a link waits here if opening it would replace someone's work.
  var waiting: Plan? = none

  fn accept(sent: Plan) {
    is_opened = desk.change(plan => plan = plan.after_opening(sent))
    @waiting = if is_opened { none } else { sent }
  }

  task read_link {
    restart on router.fragment()

    if not router.fragment().starts_with(marker) { return }
    match plan_in(router.fragment()) {
      none => toasts.show("That link is cut short or damaged, so it wasn’t opened.", kind: :error)
      some(sent) if desk.would_lose_work(sent) => @waiting = sent
      some(sent) => accept(sent)
    }

    // Otherwise a reload would open the link again, over any changes made since.
    router.replace("#")
  }

  if @waiting is some(sent) {
    <dialog.AlertDialog aria-label="Open the deals in this link?" on.close={@waiting = none}>
      <h2>"Open the deals in this link?"</h2>
      <p>
        "They replace the run and the deals that are saved in this browser. Undo brings yours back {desk.undo_limit}. Any red lines stay as they are."
      </p>
      <footer>
        <button on.click={@waiting = none}>"Keep mine"</button>
        <button class="primary" on.click={accept(sent)}>"Open them"</button>
      </footer>
    </dialog.AlertDialog>
  }
}
