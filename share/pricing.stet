// Amounts of money, and how an offer becomes a price.

pub const max_tries = 3

pub type Usd = Decimal(2)
pub type Price = Usd where 0.01 <= it <= 1_000_000, "Enter an amount from $0.01 to $1,000,000."

// Returns what the item sells for, or none if the offer is refused.
pub fn settle(lowest: Price, offer: Price) -> Price? {
  claim (result is none) == (offer < lowest)

  // The price is the midpoint, less any half cent.
  claim if result is some(price) { 0 <= lowest.units + offer.units - 2 * price.units <= 1 }

  // The seller never gets less than they'd accept, and the buyer never pays more than they offered.
  claim if result is some(price) { lowest <= price <= offer }

  if offer < lowest { return none }
  Usd.units((lowest.units + offer.units) / 2)
}

expect settle(60, 80) == some(70)
expect settle(60, 60) == some(60)
expect settle(60, 59.99) is none
expect settle(60, 60.01) == some(60)
expect settle(10.01, 10.04) == some(10.02)
expect settle(0.01, 1_000_000) == some(500_000)

pub type Percent = Int where 1 <= it <= 50, "Enter a whole number from 1 to 50."

// Returns the price with that much off, or none if less than a cent would be left.
pub fn marked_down(asking: Price, percent: Percent) -> Price? {
  claim (result is none) == (asking == 0.01)

  // It's the exact figure, less any part of a cent.
  claim if result is some(price) {
    0 <= asking.units * (100 - percent) - 100 * price.units < 100
  }

  // So each price that's counted as changed has really fallen.
  claim if result is some(price) { price < asking }

  Price.of(Usd.units(asking.units * (100 - percent) / 100))
}

expect marked_down(100, 15) == some(85)
expect marked_down(19.99, 15) == some(16.99)
expect marked_down(0.99, 1) == some(0.98)
expect marked_down(1_000_000, 50) == some(500_000)
expect marked_down(0.02, each(1, 50)) == some(0.01)
expect marked_down(0.01, each(1, 50)) is none
