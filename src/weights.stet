// Inverse-distance weights, and the estimate that they give. It's all exact arithmetic, so the
// weights sum to exactly one, and a worker can reproduce an estimate from the weights that it gets.
must not panic

import ./units { Distance, Reading }

// A weight is a count of billionths.
pub const whole = 1_000_000_000
pub type Weight = u32 where it <= whole

// Returns a weight for each distance, in proportion to its inverse.
pub fn inverse_distance(distances: [Distance]) -> List<Weight> {
  require 1 <= distances.size <= 1_000_000

  claim result.size == distances.size
  claim every weight in result { weight > 0 }
  claim result.sum() == whole
  claim every i in 0..distances.size {
    is_share(
      result[i],
      closeness(distances[i]),
      distances.sum(each => closeness(each)),
      distances.size,
    )
  }

  // Each neighbor gets one billionth to begin with, so that no weight is rounded to zero. What's
  // lost in rounding each share of the rest is carried over to the next.
  shared_out = whole - distances.size
  total = distances.sum(distance => closeness(distance))
  var weights = List<Weight>(), carry: i128 = 0
  for at, distance in distances {
    invariant weights.size == at and 0 <= carry < total
    invariant every weight in weights { weight > 0 }
    invariant every i in 0..at {
      is_share(weights[i], closeness(distances[i]), total, distances.size)
    }

    invariant (weights.sum() - at) * total + carry
      == shared_out * distances[..at].sum(each => closeness(each))

    due = i128(shared_out) * closeness(distance) + carry
    weights.push(Weight(1 + due / total))
    carry = due % total
  }

  weights
}

// Whether a weight is `part` out of `total`, apart from rounding, among `count` weights.
spec fn is_share(weight: Int, part: Int, total: Int, count: Int) -> Bool {
  (weight - 2) * total < whole * part < (weight + count) * total
}

type Closeness = Int where 1 <= it <= 1_000_000_000_000

// Two stations on the same spot count as a meter apart, since zero has no inverse.
fn closeness(distance: Distance) -> Closeness { 1_000_000_000_000 / Int(max(distance, 1)) }

// Returns the weighted mean, to the nearest hundredth. A half is rounded up.
pub fn mean(readings: [Reading], weights: [Weight]) -> Reading {
  require readings.size == weights.size and weights.sum() == whole

  claim any reading in readings { reading <= result }
  claim any reading in readings { reading >= result }

  spec lowest = readings.min() else 0
  spec highest = readings.max() else 0
  var total = 0
  for at, reading in readings {
    invariant lowest.units * weights[..at].sum() <= total <= highest.units * weights[..at].sum()

    total += reading.units * weights[at]
  }

  Reading(units.Hundredths.units((total + whole / 2).floor_div(whole)))
}
