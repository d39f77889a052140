import test_tabs { BrowserTab, css, open_tab, role, wait }
import ../page_helpers {
  enter, offer, open_deal, open_plan, open_with_lines, recovery_before_guarantee, set_line, shares,
}
import ../rules/fixtures { guarantee, posters, recovery }

with test_tabs

test "a good run is settled line by line" {
  tab = open_deal(offer())
  tab.type("Audience", "800")
  expect tab.is_visible("Offer · 800 tickets · 80% full")
  expect tab.texts(css(".statement .amount"))
    == ["£8,000.00", "£400.00", "£1,800.00", "£500.00", "£1,040.00", "£4,260.00"]
  expect tab.texts(css(".statement .left"))
    == ["£8,000.00", "£7,600.00", "£5,800.00", "£5,300.00", "£4,260.00", "£0.00"]
  expect tab.texts(css(".statement .tag")) == ["Outside", "Venue", "Venue", "Venue", "Company"]
  expect tab.is_visible("40%. On £7,100 that’s £2,840, less the £1,800 guarantee")
  expect shares(tab) == ["£8,000.00", "£400.00", "£3,340.00", "£4,260.00"]
  expect tab.texts(css(".after-costs"))
    == ["£840.00 profit after costs", "£1,260.00 profit after costs"]
  expect tab.count(css(".debt-notice")) == 0
}

test "a company that would owe money is told how much, until the ticket that clears it" {
  tab = open_deal(offer())
  tab.type("Audience", "100")
  expect tab.texts(css(".debt-notice strong")) == ["The company owes £850.00."]
  expect shares(tab) == ["£1,000.00", "£50.00", "£1,800.00", "−£850.00"]
  expect tab.texts(css(".after-costs"))
    == ["£700.00 loss after costs", "£3,850.00 loss after costs"]
  expect tab.is_visible("Shortfall, charged to the company")
  expect tab.is_visible("The money ran out, so £500 isn’t recovered")
  tab.type("Audience", "189")
  expect tab.texts(css(".debt-notice strong")) == ["The company owes £4.50."]
  tab.type("Audience", "190")
  expect tab.count(css(".debt-notice")) == 0
}

test "the settlement starts at the likeliest audience, and shows the discounts" {
  // That's 60% of £40,440, less 15.5%.
  tab = open_tab("/")
  expect tab.is_visible("Venue’s offer · 1,728 tickets · 60% full")
  expect tab.is_visible("£24,264.00 at full price, less £3,760.92 of discounts")
}

test "an exact audience can be typed, from nobody to a sellout" {
  tab = open_deal(offer())
  enter(tab, "Tickets sold", "0")
  expect shares(tab) == ["£0.00", "£0.00", "£1,800.00", "−£1,800.00"]
  enter(tab, "Tickets sold", "1001")
  expect tab.is_visible("Tickets sold has to be a whole number from 0 to 1,000.")
  expect tab.value("Audience") == "0"
}

test "what the company recovers is set against its shortfall" {
  tab = open_deal([recovery(posters), guarantee(2000)])
  tab.type("Audience", "100")
  expect tab.texts(css(".statement .tag")) == ["Company", "Venue", "Company"]
  expect tab.texts(css(".statement .amount"))[1..] == ["£400.00", "£2,000.00", "−£1,400.00"]
  expect tab.texts(css(".debt-notice strong")) == ["The company owes £1,000.00."]
}

test "an audience that's typed as 60% isn't settled as 60 tickets" {
  tab = open_deal(offer())
  enter(tab, "Tickets sold", "60%")
  expect tab.value("Audience") == "500"
}

fn last_row(tab: BrowserTab) -> Text {
  tab.texts(css(".statement tbody tr")).last() else panic("a settlement has rows")
}

test "a shortfall's row says what it leaves a company that has recovered something" {
  (tickets, recovered, outcome, shortfall) = each(
    (300, "£2,600.00", "is left with £1,000.00", "−£1,600.00"),
    (200, "£2,000.00", "is left with £0.00", "−£2,000.00"),
    (100, "£1,000.00", "owes £1,000.00", "−£2,000.00"),
  )
  tab = open_plan(recovery_before_guarantee())
  tab.type("Audience", "{tickets}")
  expect last_row(tab)
    == "Shortfall, charged to the company "
      + "After the {recovered} that it recovered, the company {outcome} Company {shortfall} £0.00"
}

test "it says no more if nothing was recovered, or nothing is short" {
  tab = open_plan(recovery_before_guarantee())
  tab.type("Audience", "0")
  expect last_row(tab) == "Shortfall, charged to the company Company −£2,000.00 £0.00"
  tab.type("Audience", "460")
  expect last_row(tab) == "The rest, to the company Company £0.00 £0.00"
}

// What's added under the company's loss, and under the venue's.
fn overruns(tab: BrowserTab) -> (Text, Text) {
  added = ["company", "venue"].map(side => tab.texts(css(".{side} .after-costs + dd")).join("|"))
  (added[0], added[1])
}

fn overruns_at(tab: BrowserTab, tickets: Int) -> (Text, Text) {
  enter(tab, "Tickets sold", "{tickets}")
  overruns(tab)
}

test "each side is told how much more than it can afford it loses, under the chosen deal" {
  tab = open_with_lines()
  expect overruns_at(tab, 300) == ("£2,111.30 more than it can afford", "")
  expect tab.texts(css(".debt-notice strong")) == ["The company owes £3,611.30."]
  tab.click(role(:tab, "Company’s counter"))
  expect overruns(tab) == ("", "£700.00 more than it can afford")
  set_line(tab, :venue_loss, "")
  expect overruns(tab) == ("", "")
  tab.click("Undo")
  expect overruns(tab) == ("", "£700.00 more than it can afford")
}

test "nothing is added on the line or within it, and a penny beyond it counts" {
  tab = open_with_lines()
  expect overruns_at(tab, 486) == ("£10.30 more than it can afford", "")
  expect overruns_at(tab, 487) == ("", "") and tab.is_visible("£8,999.00 loss after costs")
  set_line(tab, :company_loss, "8,999")
  expect overruns(tab) == ("", "")
  set_line(tab, :company_loss, "8,998.99")
  expect overruns(tab) == ("£0.01 more than it can afford", "")
}

test "it goes by the chosen audience, even outside the forecast, and follows a trade" {
  set_time_limit(2m)
  tab = open_with_lines()
  wait(1s)
  tab.click("Go to £4,750")
  expect tab.is_visible("As it stands, this deal crosses no red line.")
  expect overruns_at(tab, 288) == ("", "")
  expect overruns_at(tab, 0) == ("£3,250.00 more than it can afford", "")
  tab.click("Put it back")
  expect overruns(tab) == ("£5,500.00 more than it can afford", "")
}

test "a chance of a loss adds nothing, and a line of £0 adds to any loss but to no profit" {
  tab = open_tab("/")
  set_line(tab, :venue_chance, "50")
  expect overruns_at(tab, 1728) == ("", "")
  set_line(tab, :venue_loss, "0")
  expect overruns(tab) == ("", "£172.43 more than it can afford")
  tab.click(role(:tab, "Flat hire"))
  expect overruns(tab) == ("", "")
}
