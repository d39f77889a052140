// How the page writes money, percentages and audiences.
import ./rules/money { Percentage, Pounds, rounded }

// "£1,250.00", for a statement whose pence line up.
pub fn exact(amount: Pounds) -> Text {
  pence = amount.units.abs()
  "{if amount < 0 { "−" } else { "" }}£{(pence / 100).with_commas()}.{(pence % 100).zero_pad(2)}"
}

// "£1,250", with pence only if there are some.
pub fn pounds(amount: Pounds) -> Text { exact(amount).replace(".00", "") }

// To the nearest pound, unless that would show a gain or a loss as nothing.
pub fn about(amount: Pounds) -> Text {
  pounds(if amount.abs() < 1 { amount } else { Pounds(amount.to_int(:half_up)) })
}

pub fn percent(rate: Percentage) -> Text {
  text = "{rate}"
  "{text.strip_suffix(".00") else text.strip_suffix("0") else text}%"
}

pub fn ticket_count(tickets: Int) -> Text {
  "{tickets.with_commas()} {if tickets == 1 { "ticket" } else { "tickets" }}"
}

// Only an empty house is 0% full, and only a sellout is 100%.
pub fn percent_full(tickets: Int, capacity: Int) -> Int {
  if tickets == 0 {
    0
  } else if tickets == capacity {
    100
  } else {
    rounded(tickets * 100, capacity).clamp(1, 99)
  }
}

// The least whole percentage of the house that has this many tickets, for a turning point. Rounded
// to the nearest, it could name an audience that still falls short.
pub fn percent_needed(tickets: Int, capacity: Int) -> Int {
  require capacity > 0
  claim (result - 1) * capacity < tickets * 100 <= result * capacity

  (tickets * 100).ceil_div(capacity)
}

// The signs that a field shows round its number, which may be typed too.
pub table Measure | prefix: Str | suffix: Str {
  money           | "£"         | ""
  rate            | ""          | "%"
  count           | ""          | ""
}

fn is_digits(text: Str) -> Bool { text.bytes.all(byte => byte.is_digit()) }

// Commas have to mark thousands, so that "12,50" isn't taken for 1,250, or "0,500" for 500.
fn has_plain_commas(whole: Str) -> Bool {
  groups = whole.split(',').list()
  if groups.size == 1 { return true }
  1 <= groups[0].size <= 3
    and not whole.starts_with("0")
    and groups[1..].all(group => group.size == 3)
}

// Reads a number as it's typed, such as "£4,500.50" or "12.5%", in hundredths. Even a zero is
// refused as a third decimal, since "7.500" is 7,500 in much of the world.
pub fn read_hundredths(typed: Str, measure: Measure) -> Int? {
  text = typed.trim()
  rest = text.strip_prefix(measure.prefix) else text
  number = (rest.strip_suffix(measure.suffix) else rest).trim()
  (whole, fraction) = number.cut('.')
  (units, decimals) = (whole.replace(",", ""), fraction else "")
  digits = "{units}{decimals}"
  if digits.is_empty()
      or not is_digits(digits)
      or decimals.size > 2
      or not has_plain_commas(whole) {
    return none
  }

  "{units}{decimals.pad_end(2, '0')}".to_int()
}
