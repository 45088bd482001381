// Quantities and their ranges, which are checked once, where a value is read.

// Readings are in whatever unit the network uses, such as degrees Celsius or hectopascals.
pub type Hundredths = Decimal(2)
pub type Reading = Hundredths where -1_000_000 <= it <= 1_000_000

// In meters. No two places on Earth are further apart than this.
pub const max_distance = 20_100_000
pub type Distance = u32 where it <= max_distance
