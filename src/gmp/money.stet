// Exact money.

pub type Usd = Decimal(2)
pub type Amount = Usd where it >= 0
