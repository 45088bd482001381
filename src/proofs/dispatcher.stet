// Lemmas for the claim that no reading is stranded.
part of dispatcher

// Whether `other` has reported near `subject`, at the same hour.
spec fn Dispatcher.is_affected(self, other: StationHour, subject: StationHour) -> Bool {
  other.hour == subject.hour and @is_near(other.station, subject)
}

// A report only adds to the counts of the stations that are its own neighbors.
proof fn report_helps_only_neighbors(
  before: Dispatcher,
  after: Dispatcher,
  subject: StationHour,
  other: StationHour,
) {
  require identical(after, Dispatcher { ..before, hours: after.hours })
  require every each: StationHour {
    each == subject or after.reading_of(each) == before.reading_of(each)
  }

  require after.reading_of(subject) is not none
  require before.reading_of(other) is not none and before.lacks_neighbors(other)

  claim after.lacks_neighbors(other) or after.is_affected(other, subject)

  if after.is_affected(other, subject) { return }
  network = after.stations.all
  radius = after.rules.radius
  if other.station < network.size and subject.station < network.size {
    places.is_same_both_ways(network[other.station].place, network[subject.station].place, radius)
  }

  was = before.hours[other.hour]
  now = after.hours[other.hour]
  prove every station: StationId {
    spec each = StationHour { station, hour: other.hour }
    before.reading_of(each) == was.get(station) and after.reading_of(each) == now.get(station)
  }

  neighbors.same_count(
    network,
    was,
    before.excluded_at(other.hour),
    network,
    now,
    after.excluded_at(other.hour),
    other.station,
    radius,
  )
}

// A new station hasn't reported, so it adds to no count.
proof fn new_station_helps_nobody(before: Dispatcher, after: Dispatcher, subject: StationHour) {
  require identical(after, Dispatcher { ..before, stations: after.stations })
  require before.stations.all.is_prefix_of(after.stations.all)
  require before.strands_nothing() and before.backlog.short.has(subject)

  claim after.lacks_neighbors(subject)

  readings = before.hours[subject.hour]
  prove every station: StationId {
    before.reading_of(StationHour { ..subject, station }) == readings.get(station)
  }

  excluded = before.excluded_at(subject.hour)
  neighbors.same_count(
    before.stations.all, readings, excluded, after.stations.all, readings, excluded,
    subject.station, before.rules.radius,
  )
}
