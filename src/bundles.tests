const subject = StationHour { station: 0, hour: 0 }
const near = Neighbor { station: 1, distance: 1_000, reading: 10 }
const far = Neighbor { station: 2, distance: 3_000, reading: 20 }
const rules = Rules { radius: 5_000, min_neighbors: 2, tolerance: 3 }

expect Bundle.of(subject, 12, rules, [near]) is none
expect Bundle.of(subject, 12, rules, [near, far])?.estimate == 12.5

fn strays(reading: Reading) -> Bool? { Bundle.of(subject, reading, rules, [near, far])?.strays() }

test "a reading strays once it's more than the tolerance from its estimate" {
  expect strays(9.5) == false and strays(15.5) == false
  expect strays(9.49) == true and strays(15.51) == true
}
