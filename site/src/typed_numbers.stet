// How the page reads a number that's typed, and what each kind of field takes.
import ./numbers { pounds }
import ./rules/money { Pounds, whole_rate }

pub type NumberKind = money(most: Pounds) | rate | count(least: Int, most: Int) | chance

// It's none unless a field of this kind takes it. Money is in pence, a rate is in hundredths of a
// percent, and the others are whole.
pub fn NumberKind.read(self, typed: Str) -> Int? {
  (least, most, hundredths_each) = match self {
    :money(most) => (0, most.units, 1)
    :rate => (0, whole_rate, 1)
    :count(least, most) => (least, most, 100)
    :chance => (0, 100, 100)
  }

  hundredths = try read_hundredths(typed, @measure())
  number = hundredths / hundredths_each
  if hundredths % hundredths_each == 0 and least <= number <= most { number } else { none }
}

// This ends a sentence such as "Seats has to be …".
pub fn NumberKind.describe(self) -> Text {
  match self {
    :money(most) => "in pounds and pence, from £0 to {pounds(most)}"
    :rate => "from 0% to 100%, with at most two decimals"
    :count(least, most) => "a whole number from {least} to {most.with_commas()}"
    :chance => "a whole percentage from 0% to 100%"
  }
}

pub fn NumberKind.measure(self) -> Measure {
  match self {
    :money(_) => :money
    :rate | :chance => :rate
    :count(_, _) => :count
  }
}

// The signs that a field shows round its number, which may be typed too.
pub table Measure | prefix: Str | suffix: Str {
  money           | "£"         | ""
  rate            | ""          | "%"
  count           | ""          | ""
}

fn is_digits(text: Str) -> Bool { text.bytes.all(byte => byte.is_digit()) }

// Commas have to mark thousands, so that "12,50" isn't taken for 1,250, or "0,500" for 500.
fn has_plain_commas(whole: Str) -> Bool {
  groups = whole.split(',').list()
  if groups.size == 1 { return true }
  1 <= groups[0].size <= 3
    and not whole.starts_with("0")
    and groups[1..].all(group => group.size == 3)
}

// Reads a number as it's typed, such as "£4,500.50" or "12.5%", in hundredths. Even a zero is
// refused as a third decimal, since "7.500" is 7,500 in much of the world.
fn read_hundredths(typed: Str, measure: Measure) -> Int? {
  text = typed.trim()
  rest = text.strip_prefix(measure.prefix) else text
  number = (rest.strip_suffix(measure.suffix) else rest).trim()
  (whole, fraction) = number.cut('.')
  (units, decimals) = (whole.replace(",", ""), fraction else "")
  digits = "{units}{decimals}"
  if digits.is_empty()
      or not is_digits(digits)
      or decimals.size > 2
      or not has_plain_commas(whole) {
    return none
  }

  "{units}{decimals.pad_end(2, '0')}".to_int()
}
