// Takes the page at its word: goes to each percentage that it names, and reads the settlement.
import test_tabs { BrowserTab, css }
import ./page_helpers { open_deal }
import ./rules/fixtures { busy_terms }

with test_tabs

// Where each is shown, and what the settlement has if an audience falls short of it.
table Milestone | stub: Str       | column: Int | warning: Str {
  out_of_debt   | ".stub.debt"    | 0           | ".debt-notice"
  company_even  | ".stub.company" | 1           | ".shares .company .loss"
  venue_even    | ".stub.venue"   | 2           | ".shares .venue .loss"
}

fn percent_in(text: Str) -> Int? {
  text.words().list().filter_map(word => word.strip_suffix("%")?.to_int()).first()
}

// The run has 1,000 tickets.
fn falls_short(tab: BrowserTab, milestone: Milestone, percent: Int) -> Bool {
  tab.type("Audience", "{percent * 10}")
  tab.count(css(milestone.warning)) > 0
}

test "each percentage in the stubs and the table is enough, and one less isn't" {
  set_time_limit(2m)
  tab = open_deal(busy_terms(each(0..12)).map(term => term.clause))
  for milestone in Milestone.all {
    shown = percent_in(tab.texts(css("{milestone.stub} strong"))[0])
    expect percent_in(tab.texts(css(".comparison .figure"))[milestone.column]) == shown
    percent = shown else continue
    expect not falls_short(tab, milestone, percent)
    expect falls_short(tab, milestone, percent - 1)
  }
}
