// A lemma about counting neighbors.
part of neighbors

// If no station counts after a change that didn't before, the count is no higher.
pub proof fn count_is_no_higher(
  network: [Station],
  readings: Readings,
  excluded: Excluded,
  later_network: [Station],
  later_readings: Readings,
  later_excluded: Excluded,
  center: StationId,
  radius: Distance,
) {
  require network.size <= later_network.size <= stations.max_stations
  require every station: StationId {
    if counts(station, later_network, later_readings, later_excluded, center, radius) {
      counts(station, network, readings, excluded, center, radius)
    }
  }

  claim count(network, readings, excluded, center, radius)
    >= count(later_network, later_readings, later_excluded, center, radius)

  prove every limit in 0..=later_network.size {
    count_below(limit, later_network, later_readings, later_excluded, center, radius)
      <= count_below(min(limit, network.size), network, readings, excluded, center, radius)
  }
}
