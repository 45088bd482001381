test "a neighbor is another station that's in range and has reported, and isn't excluded" {
  // A hundredth of a degree is 1,112 m.
  latitudes: List<places.Latitude> = [50, 50.01, 50.02, 50.03, 50, 49.99]
  network = latitudes.map(latitude => Station {
    name: "any",
    place: places.Place { latitude, longitude: 0 },
  })

  var readings = Readings()
  for id in [4, 3, 2, 1, 0] { readings[StationId(id)] = Reading(id) }

  expect find(network, readings, nobody, 0, 2_224) == [
    Neighbor { station: 1, distance: 1_112, reading: 1 },
    Neighbor { station: 2, distance: 2_224, reading: 2 },
    Neighbor { station: 4, distance: 0, reading: 4 },
  ]
  expect find(network, readings, nobody, 3, 1_000).is_empty()

  // One that's excluded still has neighbors of its own.
  expect find(network, readings, Set.of([0, 2]), 0, 2_224).map(found => found.station) == [1, 4]
}
