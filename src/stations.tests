fn station(name: Str, latitude: places.Latitude) -> Station {
  Station { name: Name(name), place: Place { latitude, longitude: 0 } }
}

test "a name stays with its first place" {
  var stations = Stations()
  stations.add(station("ash", 50))
  stations.add(station("ash", 50))
  expect stations.add(station("ash", 51)) fails :name_taken
  expect stations.all == [station("ash", 50)]
}

test "a full network refuses new stations, but not a repeat" {
  var stations = Stations()
  for i in 0..max_stations { stations.add(station("s{i}", 50)) }
  expect stations.add(station("extra", 50)) fails :too_many_stations
  stations.add(station("s0", 50))
  expect stations.all.size == max_stations
}
