// Exact amounts and percentages, and the two ways of going between them. Both round in the
// tenant's favor.

pub type Money = Decimal(2)
pub type Percent = Decimal(2)

// What input may hold. With these limits, a total over every month of the calendar fits in 64 bits.
pub const max_amount: Money = 100_000_000_000
pub type Amount = Money where 0 <= it <= max_amount
pub type Rent = Money where 0.01 <= it <= max_amount
pub type Rate = Percent where 0 <= it <= 1000

// Interest, penalties and repayments can pass 64 bits, so a claim that's larger than this is
// refused.
pub const max_claim: Money = 90_000_000_000_000_000

// A percentage of a rent, rounded down to the cent.
pub fn share_of(rent: Rent, percent: Percent) -> Money {
  require percent >= 0

  claim result >= 0
  claim result.units * 10_000 <= rent.units * percent.units < (result.units + 1) * 10_000

  Money.units(Int(i128(rent.units) * percent.units / 10_000))
}

// The smallest percentage that covers a rise from one rent to another.
pub fn percent_of_rise(from: Rent, to: Rent) -> Percent {
  require to >= from

  claim result >= 0
  claim (result.units - 1) * from.units < (to - from).units * 10_000 <= result.units * from.units

  Percent.units(((to - from).units * 10_000).ceil_div(from.units))
}
