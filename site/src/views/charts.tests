import test_tabs { BrowserTab, css }
import ../page_helpers { offer, open_deal, open_plan, recovery_before_guarantee, small_plan }
import ../rules/fixtures { guarantee, numbered, small_run }
import ../rules/forecast { Forecast }
import ../rules/plan { Plan }
import ../rules/run { Run }

with test_tabs

// A line's points for an empty house, a half-full one and a sellout.
fn landmarks(tab: BrowserTab, selector: Str) -> List<Text> {
  text = tab.attribute(css(selector), "points") else panic("a line has points")
  all = text.split(' ').list()
  [all[0], all[50], all[100]]
}

test "each deal is drawn for each side" {
  // A unit of height is £100 for the company, and £60 for the venue.
  tab = open_deal(offer())
  expect tab.texts(css(".chart-venue .tick span"))
    == ["−£3k", "−£2k", "−£1k", "£0", "£1k", "£2k", "£3k"]
  expect tab.texts(css(".chart-company .tick span")) == ["−£6k", "−£4k", "−£2k", "£0", "£2k", "£4k"]
  expect landmarks(tab, ".chart-company .chosen") == ["0.00,88.00", "50.00,45.50", "100.00,16.00"]
  expect landmarks(tab, ".chart-venue .chosen") == ["0.00,61.67", "50.00,53.33", "100.00,23.33"]
  expect landmarks(tab, ".chart-company polyline.deal-1")
    == ["0.00,70.00", "50.00,45.00", "100.00,20.00"]
  expect landmarks(tab, ".chart-venue polyline.deal-1")
    == ["0.00,91.67", "50.00,50.00", "100.00,8.33"]
}

test "the marks are those of the chosen deal" {
  tab = open_deal(offer())
  expect tab.attribute(css(".debt-zone"), "style") == "width: 19%;"
  tab.click(css("[role=tab]", text: "Halves"))
  expect tab.count(css(".debt-zone")) == 0
  expect tab.attribute(css(".chart-company .even"), "style") == "top: 40%; left: 60%;"
  expect tab.attribute(css(".chart-venue .even"), "style") == "top: 50%; left: 50%;"
}

test "dragging settles an audience, stops at each end, and ends when it's let go" {
  tab = open_deal(offer())
  plot = css(".chart-company .plot")
  width = tab.bounding_box(plot).width
  expect tab.texts(css(".cursor b")) == ["−£550", "−£200"]
  tab.point_at(plot, width / 4.0, 40.0)
  tab.pointer_down()
  expect tab.has_text(css(".statement hgroup"), "· 25% full")
  tab.point_at(plot, -15.0, 40.0)
  expect tab.texts(css(".cursor small")) == ["Owes £1,800"]
  tab.point_at(plot, width + 15.0, 40.0)
  tab.pointer_up()
  tab.point_at(plot, 10.0, 40.0)
  expect tab.is_visible("Offer · 1,000 tickets · 100% full")
  expect tab.texts(css(".cursor b")) == ["£2,400", "£1,600"]
}

test "the forecast's hill peaks at the likeliest audience, where the cursor starts" {
  var plan = small_plan(offer())
  plan.forecast = Forecast { worst: 11, likeliest: 30, best: 89 }
  tab = open_plan(plan)

  hill = tab.attribute(css(".chart-company polygon"), "points") else ""
  for point in ["10.00,100.00", "20.00,92.00", "30.00,84.00", "60.00,92.00", "90.00,100.00"] {
    expect hill.contains(" {point} ")
  }

  // The company is paid £550 there, and so loses £2,450.
  expect tab.attribute(css(".chart-company .cursor"), "style") == "left: 30%;"
  expect tab.attribute(css(".chart-company .dot"), "style") == "top: 64.5%;"
}

test "a debt that a sellout can't clear covers the whole chart" {
  expect open_deal([guarantee(10_250)]).attribute(css(".debt-zone"), "style") == "width: 100%;"
}

test "the cursor's label is clear of the caption, on a line that runs along the chart's top" {
  tab = open_plan(recovery_before_guarantee())
  tab.type("Audience", "300")
  expect landmarks(tab, ".chart-venue .chosen") == ["0.00,0.00", "50.00,0.00", "100.00,0.00"]
  caption = tab.bounding_box(css(".chart-venue figcaption"))
  expect not tab.bounding_box(css(".chart-venue .cursor b")).overlaps(caption)
}

// Its second deal stretches the chart, which puts the first one's debt, on two lines, near the top.
fn debt_near_the_top() -> Plan {
  Plan(Run { ..small_run(), costs: [] }, Forecast { worst: 50, likeliest: 50, best: 50 }, [
    Deal { id: 0, name: "Dear", terms: numbered([guarantee(10_001)]) },
    Deal { id: 1, name: "Ruinous", terms: numbered([guarantee(69_000)]) },
  ])
}

test "at every audience, on a phone or a desktop, each label stays below its chart's caption" {
  set_time_limit(2m)
  tab = open_plan(each(debt_near_the_top(), small_plan(offer()), recovery_before_guarantee()))
  tab.resize(each(340, 1400), 700)
  for tickets in 0..=1000 by 100 {
    tab.type("Audience", "{tickets}")
    labels = tab.bounding_boxes(css(".cursor b"))
    for at, caption in tab.bounding_boxes(css("figcaption")) {
      expect labels[at].y >= caption.y + caption.height
    }
  }
}
