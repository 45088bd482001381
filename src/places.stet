// Places on the globe.
import bytes { Bytes }

pub type Degrees = Decimal(6)
pub type Latitude = Degrees where -90 <= it <= 90
pub type Longitude = Degrees where -180 <= it <= 180

pub data Place { latitude: Latitude, longitude: Longitude }
pub Place is Bytes
