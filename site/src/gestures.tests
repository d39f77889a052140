// Works the sliders and the charts with a browser's own mouse and touch input.
import test_tabs { BrowserTab, css, open_blank_tab, role }
import ./page_helpers { trade_slider }

with test_tabs

pub table Control | target: Text {
  trade           | trade_slider
  company_chart   | css(".chart-company .plot")
  venue_chart     | css(".chart-venue .plot")
  audience        | "Audience"
  worst           | "Worst case"
  likeliest       | "Likeliest"
  best            | "Best case"
}

pub type Gesture = press | drag | tap | finger_drag

// The point that's this fraction of the way along a control.
pub fn point_on(tab: BrowserTab, control: Control, along: F64) -> (F64, F64) {
  box = tab.bounding_box(control.target)
  (box.width * along, box.height / 2.0)
}

// A drag ends 40 pixels to the left of where it began.
pub fn perform(tab: BrowserTab, gesture: Gesture, control: Control, along: F64) {
  (target, (x, y)) = (control.target, point_on(tab, control, along))
  if gesture is :press | :drag {
    tab.point_at(target, x, y)
    tab.pointer_down()
    if gesture == :drag { tab.point_at(target, x - 40.0, y) }
    tab.pointer_up()
  } else {
    tab.hover(target)
    top = tab.bounding_box(target).y
    tab.finger_down(target, x, y)
    if gesture == :finger_drag {
      // The finger stays level, even if the control has moved under it.
      tab.finger_move(target, x - 40.0, y + top - tab.bounding_box(target).y)
    }

    tab.finger_up()
  }
}

pub fn open_sample(phone_width: Int? = none) -> BrowserTab {
  tab = open_blank_tab()
  if phone_width is not none { tab.add_touch_screen() }
  tab.resize(phone_width else 1400, if phone_width is none { 1400 } else { 800 })
  tab.visit("/")
  tab
}

// All that a gesture could change: the saved plan, with any trade's starting terms, and the
// audience.
pub fn state_of(tab: BrowserTab) -> (Text?, List<Text>) {
  (tab.stored(:local, "plan"), tab.texts(css(".statement hgroup p")))
}

test "the tests here know of every slider and chart" {
  tab = open_sample()
  part = each("Terms", "House", "Costs", "Forecast", "Red lines")
  tab.click(role(:tab, part))
  expect tab.count(css("input[type=range], .plot")) == Control.all.sum(it => tab.count(it.target))
}

pub fn forecast_shown(tab: BrowserTab) -> Text {
  ["Worst case", "Likeliest", "Best case"].map(case => tab.value(case)).join(" ")
}
