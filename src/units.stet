// Every quantity is an exact decimal.

pub type Miles = Decimal(1)
pub type Gallons = Decimal(3)
pub type Mpg = Decimal(2)
pub type Usd = Decimal(2)
pub type DollarsPerGallon = Decimal(4)

// These are the ranges of what comes in. A purchase may be far larger than any tank, since it has
// to be recorded before it can be flagged.
pub type Odometer = Miles where 0 <= it < 10_000_000
pub type Purchase = Gallons where 0 < it <= 100_000
pub type Capacity = Gallons where 0 <= it <= 100_000
pub type WorstMpg = Mpg where 0.1 <= it <= 100
pub type TaxRate = DollarsPerGallon where 0 <= it <= 100
