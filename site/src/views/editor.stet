// The panel in which everything is entered.
import widgets/tabs
import ./costs_editor { CostsEditor }
import ./forecast_editor { ForecastEditor }
import ./house_editor { HouseEditor }

table Part | label: Str {
  house    | "House"
  costs    | "Costs"
  forecast | "Forecast"
}

pub view Editor() {
  var part = Part.all[0]

  <section class="panel editor" aria-label="Editor">
    <tabs.Tabs
      id="editor"
      aria-label="What to edit"
      items={Part.all}
      selected={@part}
      on.select={@part = value}
    >
      view label(item) { {item.label} }
    </tabs.Tabs>
    <tabs.Panel id="editor" class="editor-body">
      match @part {
        :house => <HouseEditor/>
        :costs => <CostsEditor/>
        :forecast => <ForecastEditor/>
      }
    </tabs.Panel>
  </section>
}
