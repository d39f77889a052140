// How the page writes money, percentages and audiences.
import ./rules/money { Percentage, Pounds, rounded }

// "£1,250.00", for a statement whose pence line up.
pub fn exact(amount: Pounds) -> Text { "{signs_of(amount)}{with_pence(amount.abs())}" }

// "£1,250", with pence only if there are some.
pub fn pounds(amount: Pounds) -> Text { "{signs_of(amount)}{bare_pounds(amount.abs())}" }

// "1,250", for a field that shows the "£" itself.
pub fn bare_pounds(amount: Pounds) -> Text {
  require amount >= 0

  if amount.units % 100 == 0 { (amount.units / 100).with_commas() } else { with_pence(amount) }
}

fn with_pence(amount: Pounds) -> Text {
  "{(amount.units / 100).with_commas()}.{(amount.units % 100).zero_pad(2)}"
}

fn signs_of(amount: Pounds) -> Str {
  if amount < 0 { "−£" } else { "£" }
}

// To the nearest pound, unless that would show a gain or a loss as nothing.
pub fn about(amount: Pounds) -> Text {
  pounds(if amount.abs() < 1 { amount } else { Pounds(amount.to_int(:half_up)) })
}

pub fn percent(rate: Percentage) -> Text { "{bare_percent(rate)}%" }

// "4.8", for a field that shows the "%" itself.
pub fn bare_percent(rate: Percentage) -> Text {
  text = "{rate}"
  text.strip_suffix(".00") else text.strip_suffix("0") else text
}

pub fn ticket_count(tickets: Int) -> Text {
  "{tickets.with_commas()} {if tickets == 1 { "ticket" } else { "tickets" }}"
}

// Only an empty house is 0% full, and only a sellout is 100%.
pub fn percent_full(tickets: Int, capacity: Int) -> Int {
  if tickets == 0 {
    0
  } else if tickets == capacity {
    100
  } else {
    rounded(tickets * 100, capacity).clamp(1, 99)
  }
}

// The least whole percentage of the house that has this many tickets, for a turning point. Rounded
// to the nearest, it could name an audience that still falls short.
pub fn percent_needed(tickets: Int, capacity: Int) -> Int {
  require capacity > 0
  claim (result - 1) * capacity < tickets * 100 <= result * capacity

  (tickets * 100).ceil_div(capacity)
}
