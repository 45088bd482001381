// Lemmas for the Dispatcher's claims.
part of dispatcher

// A change to one reading only adds to the counts of the stations near it, and to none if the
// reading is then excluded.
proof fn helps_only_neighbors(
  before: Dispatcher,
  after: Dispatcher,
  subject: StationHour,
  other: StationHour,
) {
  require identical(after.stations, before.stations) and after.rules == before.rules
  require every each: StationHour {
    each == subject
      or (after.reading_of(each) == before.reading_of(each)
        and after.is_excluded(each) == before.is_excluded(each))
  }

  require before.lacks_neighbors(other) and after.hours.has(other.hour)
  require after.reading_of(other) is not none or after.is_excluded(subject)

  claim after.lacks_neighbors(other)
    or (after.has_reported_near(other, subject) and not after.is_excluded(subject))

  if after.has_reported_near(other, subject) and not after.is_excluded(subject) { return }
  network = after.stations.all
  radius = after.rules.radius
  if other.station < network.size and subject.station < network.size {
    places.is_same_both_ways(network[other.station].place, network[subject.station].place, radius)
  }

  was = before.hours[other.hour]
  now = after.hours[other.hour]
  was_excluded = before.excluded_at(other.hour)
  now_excluded = after.excluded_at(other.hour)
  prove every station: StationId {
    spec each = StationHour { station, hour: other.hour }
    before.reading_of(each) == was.get(station)
      and after.reading_of(each) == now.get(station)
      and before.is_excluded(each) == was_excluded.has(station)
      and after.is_excluded(each) == now_excluded.has(station)
  }

  neighbors.count_is_no_higher(
    network, was, was_excluded, network, now, now_excluded, other.station, radius,
  )
}

// A new station hasn't reported, so it adds to no count.
proof fn new_station_helps_nobody(before: Dispatcher, after: Dispatcher, subject: StationHour) {
  require identical(after, Dispatcher { ..before, stations: after.stations })
  require before.stations.all.is_prefix_of(after.stations.all)
  require before.strands_nothing() and before.backlog.short.has(subject)

  claim after.lacks_neighbors(subject)

  readings = before.hours[subject.hour]
  prove every station: StationId {
    before.reading_of(StationHour { ..subject, station }) == readings.get(station)
  }

  excluded = before.excluded_at(subject.hour)
  neighbors.count_is_no_higher(
    before.stations.all, readings, excluded, after.stations.all, readings, excluded,
    subject.station, before.rules.radius,
  )
}

// A change needs no new recheck if it leaves alone all that bears on the bundles that it keeps.
proof fn keeps_rechecks(before: Dispatcher, after: Dispatcher) {
  require before.accounts_for_bundles() and identical(after.stations, before.stations)
  require every id, bundle in after.archive.bundles { before.archive.bundles.get(id) == bundle }
  require every id, bundle in before.archive.bundles {
    after.archive.bundles.get(id) == bundle or not after.archive.has_released(bundle.subject)
  }

  require every _, bundle in after.archive.bundles {
    if before.backlog.has(bundle.subject) { after.backlog.has(bundle.subject) }
  }

  require every _, bundle in after.archive.bundles {
    every source: StationHour {
      if source.hour == bundle.subject.hour and before.reading_of(source) is not none {
        after.reading_of(source) is not none
          and after.is_excluded(source) == before.is_excluded(source)
      }
    }
  }

  claim after.accounts_for_bundles()

  prove every id, bundle in after.archive.bundles {
    if after.archive.is_newest(id, bundle) { before.archive.is_newest(id, bundle) }
  }

  prove every _, bundle in after.archive.bundles {
    if after.has_excluded_neighbor(bundle) { before.has_excluded_neighbor(bundle) }
  }
}

// Deleting whole hours leaves the counts, the rechecks and the leases of the others right.
proof fn deleting_hours_spoils_no_others(before: Dispatcher, after: Dispatcher) {
  require identical(after.stations, before.stations) and after.rules == before.rules
  require every subject in after.backlog.short { keeps_hour(before, after, subject.hour) }
  require every id, bundle in after.archive.bundles {
    before.archive.bundles.get(id) == bundle
      and after.archive.flags.has(id) == before.archive.flags.has(id)
      and keeps_hour(before, after, bundle.subject.hour)
      and if before.backlog.has(bundle.subject) { after.backlog.has(bundle.subject) }
  }

  require every id, bundle in before.archive.bundles {
    after.archive.bundles.get(id) == bundle or not after.archive.has_released(bundle.subject)
  }

  require if before.leases_are_right() {
    every id: BundleId {
      after.leases.has(id) == (before.leases.has(id) and after.archive.bundles.has(id))
    }
  }

  claim every subject in after.backlog.short {
    if before.lacks_neighbors(subject) { after.lacks_neighbors(subject) }
  }

  claim if before.accounts_for_bundles() { after.accounts_for_bundles() }
  claim if before.leases_are_right() { after.leases_are_right() }

  if before.accounts_for_bundles() { keeps_rechecks(before, after) }
}

// A change to one reading can only leave that one overlooked.
proof fn overlooks_only_source(before: Dispatcher, after: Dispatcher, source: StationHour) {
  require identical(after.stations, before.stations) and identical(after.archive, before.archive)
  require before.accounts_for_bundles() and only_adds_work(before, after)
  require every each: StationHour {
    each == source
      or (after.reading_of(each) == before.reading_of(each)
        and after.is_excluded(each) == before.is_excluded(each))
  }

  require after.is_excluded(source) or after.rechecks_all_that_lack(source)

  claim overlooks_no_more(before, after)
}
