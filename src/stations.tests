fn station(name: Str, latitude: places.Latitude) -> Station {
  Station { name: Name(name), place: Place { latitude, longitude: 0 } }
}

test "a name stays with its first place" {
  var stations = Stations()
  stations.add(station("ash", 50))
  stations.add(station("ash", 50))
  expect stations.add(station("ash", 51)) fails :name_taken
  expect stations.all == [station("ash", 50)]
}

test "a full network refuses new stations, but not a repeat" {
  var stations = Stations()
  for i in 0..max_stations { stations.add(station("s{i}", 50)) }
  expect stations.add(station("extra", 50)) fails :too_many_stations
  stations.add(station("s0", 50))
  expect stations.all.size == max_stations
}

test "a renamed station keeps its id and its place, and its former names stay reserved for it" {
  var stations = Stations()
  stations.add(station("ash", 50))
  stations.add(station("brich", 51))
  expect stations.rename("ash", "yew") == 0
  expect stations.rename("yew", "elm") == 0
  expect stations.all == [station("elm", 50), station("brich", 51)]

  former = Name(each("ash", "yew"))
  expect stations.id_of(former) fails :unknown_station
  expect stations.add(station(former, each(50, 52))) fails :name_taken
  expect stations.rename("brich", former) fails :name_taken
  expect stations.rename(former, "elm") is none
  expect stations.rename("elm", former) == 0
  expect stations.id_of(former) == 0
  stations.add(station(former, 50))
}

test "a full network can rename a station, which frees no room" {
  var stations = Stations()
  for i in 0..max_stations { stations.add(station("s{i}", 50)) }
  expect stations.rename("s7", "ash") == 7
  expect stations.add(station("s7", 50)) fails :name_taken
  expect stations.add(station("extra", 50)) fails :too_many_stations
}
