import icons { Icon }
import widgets/tabs
import ./desk
import ./views/charts { Charts }
import ./views/deal_bar { DealBar }
import ./views/headlines { Headlines }
import ./views/statement { Statement }

view Page() {
  <div class="app">
    <Masthead/>
    <main>
      <DealBar/>
      <tabs.Panel id="deals" class="workspace">
        <Headlines/>
        <Charts/>
        <Statement/>
      </tabs.Panel>
    </main>
  </div>
}

view Masthead() {
  <header class="masthead dark">
    <Icon name={icons.drama}/>
    <hgroup>
      <h1>"Box Office Deal Comparer"</h1>
      <p>
        "{desk.run.title} · {desk.run.seats.with_noun("seat", "seats")} · {desk.run.shows().with_noun("show", "shows")}"
      </p>
    </hgroup>
  </header>
}
