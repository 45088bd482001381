// Finds the stations that a reading is compared with.
part proofs/neighbors

import bytes { Bytes }
import ./places
import ./stations { Station, StationId }
import ./units { Distance, Reading }

// What each station has reported for one hour.
pub type Readings = Map<StationId, Reading>

// The stations whose readings for one hour are nobody's neighbor.
pub type Excluded = Set<StationId>
pub const nobody: Excluded = Set()

pub data Neighbor { station: StationId, distance: Distance, reading: Reading }
pub Neighbor is Bytes

// Returns the other stations within `radius` of `center` that have a reading and aren't excluded.
// They come in the order of their ids, so an estimate doesn't depend on the order in which the
// reports arrived.
pub fn find(
  network: [Station],
  readings: Readings,
  excluded: Excluded,
  center: StationId,
  radius: Distance,
) -> List<Neighbor> {
  require center < network.size <= stations.max_stations

  claim result.size <= network.size and are_all(result, network, readings, excluded, center, radius)
  claim result.size == count(network, readings, excluded, center, radius)

  var found = List<Neighbor>()
  for id, other in network {
    invariant found.size <= id and are_distinct(found)
    invariant every neighbor in found {
      neighbor.station < id and is_neighbor(neighbor, network, readings, excluded, center, radius)
    }

    // No neighbor has been passed over.
    invariant found.size == count_below(id, network, readings, excluded, center, radius)
    invariant every earlier in 0..id {
      if counts(StationId(earlier), network, readings, excluded, center, radius) {
        any neighbor in found { neighbor.station == earlier }
      }
    }

    station = StationId(id)
    if station == center { continue }
    distance = places.distance_within(network[center].place, other.place, radius) else continue
    reading = readings.get(station) else continue
    if excluded.has(station) { continue }
    found.push(Neighbor { station, distance, reading })
  }

  found
}

// Stops at the last neighbor that's needed, since new rules may ask this of days of readings.
pub fn has_at_least(
  needed: Int,
  network: [Station],
  readings: Readings,
  excluded: Excluded,
  center: StationId,
  radius: Distance,
) -> Bool {
  require needed >= 1 and center < network.size <= stations.max_stations

  claim result == (count(network, readings, excluded, center, radius) >= needed)

  var found = 0
  for id, other in network {
    // It has counted every neighbor so far, and they aren't enough yet.
    invariant found < needed
      and found == count_below(id, network, readings, excluded, center, radius)

    station = StationId(id)
    if station == center { continue }
    if places.distance_within(network[center].place, other.place, radius) is none { continue }
    if readings.has(station) and not excluded.has(station) { found += 1 }
    if found == needed { return true }
  }

  false
}

// Whether `found` has every neighbor once, and nothing else.
pub spec fn are_all(
  found: [Neighbor],
  network: [Station],
  readings: Readings,
  excluded: Excluded,
  center: StationId,
  radius: Distance,
) -> Bool {
  network.size <= stations.max_stations
    and are_distinct(found)
    and (every neighbor in found {
      is_neighbor(neighbor, network, readings, excluded, center, radius)
    })
    and every id in 0..network.size {
      if counts(StationId(id), network, readings, excluded, center, radius) {
        any neighbor in found { neighbor.station == id }
      }
    }
}

// How many neighbors have reported.
pub spec fn count(
  network: [Station],
  readings: Readings,
  excluded: Excluded,
  center: StationId,
  radius: Distance,
) -> Int {
  count_below(network.size, network, readings, excluded, center, radius)
}

spec fn count_below(
  limit: Int,
  network: [Station],
  readings: Readings,
  excluded: Excluded,
  center: StationId,
  radius: Distance,
) -> Int {
  if limit <= 0 { return 0 }
  is_last_counted = StationId.of(limit - 1) is some(last)
    and counts(last, network, readings, excluded, center, radius)
  count_below(limit - 1, network, readings, excluded, center, radius) + Int(is_last_counted)
}

spec fn are_distinct(found: [Neighbor]) -> Bool {
  every j in 0..found.size {
    every i in 0..j { found[i].station != found[j].station }
  }
}

// Whether `station` is another one that has reported, isn't excluded and is within the radius.
pub spec fn counts(
  station: StationId,
  network: [Station],
  readings: Readings,
  excluded: Excluded,
  center: StationId,
  radius: Distance,
) -> Bool {
  station != center
    and readings.has(station)
    and not excluded.has(station)
    and station < network.size
    and center < network.size
    and places.measured_within(network[center].place, network[station].place, radius) is not none
}

// Whether `neighbor` counts, and has its station's true reading and distance.
spec fn is_neighbor(
  neighbor: Neighbor,
  network: [Station],
  readings: Readings,
  excluded: Excluded,
  center: StationId,
  radius: Distance,
) -> Bool {
  counts(neighbor.station, network, readings, excluded, center, radius)
    and readings.get(neighbor.station) == neighbor.reading
    and neighbor.distance <= radius
    and places.measured_within(network[center].place, network[neighbor.station].place, radius)
      == neighbor.distance
}
