// The panel in which everything is entered.
import widgets/tabs
import ../desk
import ./costs_editor { CostsEditor }
import ./forecast_editor { ForecastEditor }
import ./house_editor { HouseEditor }
import ./red_lines_editor { RedLinesEditor }
import ./terms_editor { TermsEditor }

table Part  | label: Str {
  terms     | "Terms"
  house     | "House"
  costs     | "Costs"
  forecast  | "Forecast"
  red_lines | "Red lines"
}

pub view Editor() {
  var part = Part.all[0]

  <section class="panel editor" aria-label="Editor">
    <tabs.Tabs
      id="editor"
      aria-label="What to edit"
      items={Part.all}
      selected={@part}
      on.select={@part = value}
    >
      view label(item) { {item.label} }
    </tabs.Tabs>
    <tabs.Panel id="editor" class="editor-body">
      match @part {
        :terms => <TermsEditor key={desk.deal.id}/>
        :house => <HouseEditor/>
        :costs => <CostsEditor/>
        :forecast => <ForecastEditor/>
        :red_lines => <RedLinesEditor/>
      }
    </tabs.Panel>
  </section>
}
