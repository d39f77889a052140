// Money and percentages. Both are exact decimals, so only a division ever rounds.

pub type Pounds = Decimal(2)
pub type Percentage = Decimal(2)

pub const max_amount: Pounds = 10_000_000
pub const max_ticket_amount: Pounds = 1000

// A sum that someone can enter.
pub type Amount = Pounds where 0 <= it <= max_amount

// A sum that's paid or charged for one ticket.
pub type TicketAmount = Pounds where 0 <= it <= max_ticket_amount

pub type Rate = Percentage where 0 <= it <= 100

// A Rate's units are hundredths of a percent, so this many of them make the whole.
pub const whole_rate = 10_000

// Divides, and rounds to the nearest whole number. A half goes up.
pub fn rounded(numerator: Int, denominator: Int) -> Int {
  require denominator > 0

  (numerator + denominator / 2).floor_div(denominator)
}

pub fn percent_of(amount: Pounds, rate: Rate) -> Pounds {
  // The result is within half a penny of the exact answer.
  claim -5000 < result.units * 10_000 - amount.units * rate.units <= 5000

  Pounds.units(rounded(amount.units * rate.units, whole_rate))
}

expect percent_of(200, 4.8) == 9.60
expect percent_of(0.10, 25) == 0.03
expect percent_of(0.09, 25) == 0.02
expect rounded(-7, 3) == -2
