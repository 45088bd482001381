// Places on the globe, and the distances between them.
import bytes { Bytes }
import ./units { Distance }

pub type Degrees = Decimal(6)
pub type Latitude = Degrees where -90 <= it <= 90
pub type Longitude = Degrees where -180 <= it <= 180

pub data Place { latitude: Latitude, longitude: Longitude }
pub Place is Bytes

const earth_radius = 6_371_008.8       // The mean, in meters.
const min_meters_per_degree = 111_000  // Of latitude. It's a little less than the true length.

// Returns the distance between two places, unless it's more than `radius`.
pub fn distance_within(a: Place, b: Place, radius: Distance) -> Distance? {
  claim result == measured_within(a, b, radius)
  claim if result is some(meters) { meters <= radius }

  if is_plainly_beyond(a, b, radius) { return none }
  meters = distance(a, b)
  if meters <= radius { meters } else { none }
}

// What claims use in place of `distance_within`, since a proof can't rule out that one's panic.
pub spec fn measured_within(a: Place, b: Place, radius: Distance) -> Distance? {
  opaque
  if is_plainly_beyond(a, b, radius) { return none }
  meters = try measure(a, b)
  if meters <= radius { meters } else { none }
}

// A report finds the stations that count it by measuring from itself, so this has to be exact.
pub proof fn is_same_both_ways(a: Place, b: Place, radius: Distance) {
  claim measured_within(a, b, radius) == measured_within(b, a, radius)
}

pub proof fn wider_reaches_more(a: Place, b: Place, radius: Distance, wider: Distance) {
  claim if radius <= wider and measured_within(a, b, radius) is not none {
    measured_within(a, b, wider) is not none
  }
}

// This rules out most of a network without any trigonometry.
fn is_plainly_beyond(a: Place, b: Place, radius: Distance) -> Bool {
  claim never panics

  (a.latitude - b.latitude).abs() * min_meters_per_degree > Degrees(radius + 1)
}

fn distance(a: Place, b: Place) -> Distance {
  measure(a, b) else panic("it's at most half the globe")
}

// The great-circle distance by the haversine formula, to the nearest meter. Only a bug in the
// formula could make it none.
fn measure(a: Place, b: Place) -> Distance? {
  claim never panics

  cosines = radians(a.latitude).cos() * radians(b.latitude).cos()
  arc = haversine(a.latitude - b.latitude) + cosines * haversine(a.longitude - b.longitude)

  // Between opposite places, rounding can take `arc` just past 1.
  meters = 2.0 * earth_radius * arc.clamp(0.0, 1.0).sqrt().asin()
  Distance(try meters.round().to_int(0, units.max_distance))
}

fn haversine(angle: Degrees) -> F64 {
  require -360 <= angle <= 360

  (radians(angle.abs()) / 2.0).sin().powi(2)
}

fn radians(angle: Degrees) -> F64 { F64(angle).to_radians() }
