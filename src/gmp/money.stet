// Exact money and percentages.

pub type Usd = Decimal(2)
pub type Amount = Usd where it >= 0

pub type Points = Decimal(4)
pub type Percent = Points where 0 <= it <= 100

// The most that all the amounts in one account may add up to. Every total, with its fee, then fits
// in a 64-bit count of cents, as Position's claims show.
pub const max_turnover: Usd = 10_000_000_000_000_000

// Returns none if the sum would be over the limit.
internal fn add_turnover(turnover: Amount, amount: Amount) -> Amount? {
  if amount > max_turnover - turnover { none } else { turnover + amount }
}

// Meets an amount from a balance, as far as that goes, and returns the rest of the amount.
internal fn use_up(edit balance: Amount, amount: Amount) -> Amount {
  part = min(amount, balance)
  balance -= part
  amount - part
}

const hundred_percent: Points = 100

pub fn percent_of(amount: Amount, percent: Percent, rounding: Round) -> Amount {
  claim result <= amount
  claim (result.units * 1_000_000 - amount.units * percent.units).abs() < 1_000_000
  claim if rounding is :down { result.units == amount.units * percent.units / 1_000_000 }
  claim if rounding is :half_up {
    result.units == (amount.units * percent.units + 500_000) / 1_000_000
  }

  amount.mul_div(percent.units, hundred_percent.units, rounding) else never
}
