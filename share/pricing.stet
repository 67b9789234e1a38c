// Amounts of money.

pub type Usd = Decimal(2)
pub type Price = Usd where 0.01 <= it <= 1_000_000, "Enter an amount from $0.01 to $1,000,000."
