fn at(latitude: Latitude, longitude: Longitude) -> Place { Place { latitude, longitude } }

// A degree of a great circle is 111,195 m.
expect distance(at(50, 7), at(50, 7)) == 0
expect distance(at(50, 7), at(51, 7)) == 111_195
expect distance(at(0, 179.5), at(0, -179.5)) == 111_195
expect distance(at(89.5, 0), at(89.5, 180)) == 111_195
expect distance(at(90, 10), at(90, -120)) == 0
expect distance(at(45, 10), at(-45, -170)) == 20_015_114

// From London to Paris is about 343.6 km.
expect 343_500 < distance(at(51.5074, -0.1278), at(48.8566, 2.3522)) < 343_600

// A station that's exactly on the radius is within it.
expect distance_within(at(50, 7), at(51, 7), 111_195) == 111_195
expect distance_within(at(50, 7), at(51, 7), 111_194) is none

test "a distance is the same both ways, and the shortcut never rules it out" (a: Place, b: Place) {
  meters = distance(a, b)
  expect distance(b, a) == meters
  expect distance_within(a, b, meters) == meters
}
