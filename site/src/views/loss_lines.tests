// The most that a side can afford to lose, as it's drawn on that side's chart.
import test_tabs { BoundingBox, BrowserTab, css, open_tab, role }
import ../page_helpers {
  enter, offer, open_deal, open_plan, open_with_lines, set_line, small_plan, trade_slider,
}
import ../rules/fixtures { guarantee }
import ../rules/money { Amount }
import ../rules/plan { Plan }
import ../rules/red_lines { Limits, RedLines }
import ../rules/run { Side }
import ../sample { sample_plan }

with test_tabs

// `line` is how far down the chart the line is.
data Shown { foot: Text, top: Text, line: Text? = none, words: List<Text> = [] }

fn shown(tab: BrowserTab, side: Side) -> Shown {
  ticks = tab.texts(css(".chart-{side.name} .tick span"))
  line = css(".chart-{side.name} .loss-line")
  Shown {
    foot: ticks[0],
    top: ticks[ticks.size - 1],
    line: if tab.count(line) == 0 { none } else { tab.attribute(line, "style") },
    words: tab.texts(css(".chart-{side.name} .affords")),
  }
}

const company_at_first = Shown { foot: "−£20k", top: "£20k" }
const venue_at_first = Shown { foot: "−£10k", top: "£10k" }

fn with_line(chart: Shown, depth: Str, amount: Str) -> Shown {
  Shown { ..chart, line: "top: {depth}%;", words: ["Can afford to lose {amount}"] }
}

test "each side's line is on its own chart, and is labelled with pence if there are any" {
  tab = open_with_lines()
  expect shown(tab, :company) == with_line(company_at_first, "72.5", "£9,000")
  expect shown(tab, :venue) == with_line(venue_at_first, "75", "£5,000")
  set_line(tab, :company_loss, "8998.99")
  expect shown(tab, :company).words == ["Can afford to lose £8,998.99"]
}

test "an axis is extended down to twice its foot, and beyond that there's a sentence" {
  tab = open_tab("/")
  at_first = tab.attribute(css(".chart-venue .chosen"), "points")
  far = Shown { ..venue_at_first, words: ["Can afford to lose £20,000.01, below this chart"] }
  for (typed, chart) in [
    ("12000", with_line(Shown { foot: "−£15k", top: "£10k" }, "88", "£12,000")),
    ("20000", with_line(Shown { foot: "−£20k", top: "£10k" }, "100", "£20,000")),
    ("20000.01", far),
    ("", venue_at_first),
  ] {
    set_line(tab, :venue_loss, typed)
    expect shown(tab, :venue) == chart and shown(tab, :company) == company_at_first
  }

  expect tab.attribute(css(".chart-venue .chosen"), "points") == at_first
  tab.click("Undo")
  expect shown(tab, :venue) == far
}

test "a chance of a loss draws nothing, and a line of £0 lies along £0" {
  tab = open_tab("/")
  set_line(tab, :venue_chance, "50")
  expect shown(tab, :company) == company_at_first and shown(tab, :venue) == venue_at_first
  set_line(tab, :venue_loss, "0")
  expect shown(tab, :venue) == with_line(venue_at_first, "50", "£0")
}

test "an edit that deepens the curves brings a far-off line onto the chart" {
  tab = open_deal(offer())
  set_line(tab, :venue_loss, "6000.01")
  expect shown(tab, :venue).line is none
  tab.click(role(:tab, "Costs"))
  tab.type(role(:field, "Technician"), "1500")
  tab.press("enter")
  expect shown(tab, :venue).words == ["Can afford to lose £6,000.01"]
  tab.click("Undo")
  expect shown(tab, :venue).words == ["Can afford to lose £6,000.01, below this chart"]
}

test "a line keeps its amount when a slide changes the axis, and when that's undone" {
  tab = open_deal(offer())
  set_line(tab, :company_loss, "4000")
  at_first = with_line(Shown { foot: "−£6k", top: "£4k" }, "80", "£4,000")
  expect shown(tab, :company) == at_first
  enter(tab, "Guarantee to trade", "3500")
  expect shown(tab, :company) == with_line(Shown { foot: "−£8k", top: "£4k" }, "66.6667", "£4,000")
  tab.click("Undo")
  expect shown(tab, :company) == at_first
}

fn middle(box: BoundingBox) -> F64 { box.y + box.height / 2.0 }

test "on an extended axis, the line, the curves and the dots are all where the ticks say" {
  set_time_limit(2m)
  tab = open_tab("/")
  tab.resize(each(340, 1400), 800)
  tab.type(trade_slider, "4750")
  tab.type("Audience", "0")
  set_line(tab, :company_loss, "25000")
  expect tab.texts(css(".chart-company .tick span"))
    == ["−£30k", "−£20k", "−£10k", "£0", "£10k", "£20k"]
  ticks = tab.bounding_boxes(css(".chart-company .tick"))
  for (part, amount) in [(".loss-line", -25_000.0), (".dot", -12_250.0), (".even", 0.0)] {
    wanted = ticks[3].y + (ticks[4].y - ticks[3].y) * amount / 10_000.0
    expect (middle(tab.bounding_box(css(".chart-company {part}"))) - wanted).abs() < 1.0
  }

  // At an empty house these lose £12,250, £14,500 and £16,700.
  for (curve, depth) in [
    (".chosen", "64.50"), (".before-trade", "69.00"), ("polyline.deal-2", "73.40"),
  ] {
    points = tab.attribute(css(".chart-company .private {curve}"), "points") else ""
    expect points.starts_with("0.00,{depth} ")
  }
}

fn with_losses(take plan: Plan, company: Amount, venue: Amount) -> Plan {
  plan.set_red_lines(RedLines {
    company: Limits { most_loss: company },
    venue: Limits { most_loss: venue },
  })

  plan
}

test "at every audience, on a phone or a desktop, a line's words are clear of the other labels" {
  set_time_limit(2m)

  // The lines are across the curves, at the foot, near the top, far off, and at their longest.
  plan = each(
    with_losses(sample_plan, 9000, 0),
    with_losses(small_plan(offer()), 6000, 3000),
    with_losses(small_plan([guarantee(69_000)]), 0, 10_000_000),
    with_losses(small_plan([guarantee(10_000_000)]), 9_999_999.99, 100),
    with_losses(small_plan([guarantee(6900)]), 50_000, 50_000),
  )
  tab = open_plan(plan)
  tab.resize(each(320, 1400), 700)
  for fullness in [0, 10, 17, 22, 29, 45, 70, 100] {
    tab.type("Audience", "{plan.run.sellout().tickets_at(fullness)}")
    others =
      tab.bounding_boxes(css("figcaption, .tick span, .audiences, .debt-zone span, .cursor b"))
    words = tab.bounding_boxes(css(".affords"))
    expect words.size == 2
    for box in words { expect not others.any(other => other.overlaps(box)) }
  }

  expect not tab.overflows_horizontally(css("html"))
}
