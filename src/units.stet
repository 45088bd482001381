// Quantities and their ranges, which are checked once, where a value is read.
import time

// Readings are in whatever unit the network uses, such as degrees Celsius or hectopascals.
pub type Hundredths = Decimal(2)
pub type Reading = Hundredths where -1_000_000 <= it <= 1_000_000

// In meters. No two places on Earth are further apart than this.
pub const max_distance = 20_100_000
pub type Distance = u32 where it <= max_distance

// An hour in UTC, written as in 2027-01-07T09. It counts from the start of 1970.
pub type Hour = distinct Int where 0 <= it < 24 * 2_932_897

pub fn Hour.read(text: Str) -> Hour? {
  (date, rest) = text.cut('T')
  digits = try rest
  hour_of_day = try digits.parse_digits(10)
  if digits.size != 2 or hour_of_day > 23 { return none }
  Hour.of((try time.Date.parse(date)).day_number() * 24 + hour_of_day)
}

pub fn Hour.text(self) -> Text {
  "{time.Date.from_day_number(Int(self) / 24)}T{(Int(self) % 24).zero_pad(2)}"
}

pub fn Hour.start(self) -> Moment { Moment.from_seconds(Int(self) * 3600) }

// Returns none for a date before 1970.
pub fn Hour.starting(date: time.Date) -> Hour? { Hour.of(date.day_number() * 24) }
