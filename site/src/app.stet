// Compares the deals that a fringe venue and a visiting company might strike.
import browser
import widgets/dialog
import widgets/shortcuts
import widgets/tabs
import widgets/toasts
import widgets/tooltips
import ./desk
import ./numbers { ticket_count }
import ./rules/break_even { ticket_limit }
import ./views/charts { Charts }
import ./views/comparison { Comparison }
import ./views/deal_bar { DealBar }
import ./views/editor { Editor }
import ./views/headlines { Headlines }
import ./views/masthead { Masthead }
import ./views/pressing { keep_clicks }
import ./views/sharing { BrowserCopier, Copier, LinkOpener }
import ./views/statement { Statement }
import ./views/trade_panel { TradePanel }

with Copier = BrowserCopier {}

type Shortcut = undo | redo

const commands = [
  shortcuts.Command { id: Shortcut.undo, label: "Undo", keys: "mod+z" },
  shortcuts.Command { id: Shortcut.redo, label: "Redo", keys: "mod+shift+z" },
]

view Page() {
  var listener = shortcuts.Listener()

  fn press(key: KeyEvent) {
    match @listener.press(key, commands) else return {
      :undo => desk.step_back()
      :redo => desk.step_forward()
    }
  }

  <div class="app" on.keydown={press(event)} on.mount={keep_clicks(element)}>
    <Masthead/>
    <main>
      if desk.is_unreadable {
        <p class="alert warning" role="alert">
          "What this browser had saved couldn’t be read, so this is the sample."
        </p>
      }
      <DealBar/>
      <tabs.Panel id="deals" class="workspace">
        <div class="overview">
          if desk.has_figures { <Headlines/><TradePanel/><Charts/> } else { <TooLarge/> }
        </div>
        <Editor/>
        if desk.has_figures { <div class="details"><Statement/><Comparison/></div> }
      </tabs.Panel>
    </main>
    <LinkOpener/>
    <dialog.ConfirmDialog/>
    <toasts.ToastList/>
    <tooltips.Tooltips/>
  </div>
}

view TooLarge() {
  <p class="alert warning" role="status">
    "This run has {ticket_count(desk.sellout.tickets)}, and figures are only worked out for runs of up to {ticket_limit.with_commas()}."
  </p>
}
