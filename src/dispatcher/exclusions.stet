// Excluding a station's readings, and including them again.
part of dispatcher

// Keeps a station's readings for those hours out of new bundles, and rechecks whatever used them.
pub fn Dispatcher.exclude(edit self, station: StationId, span: Span) {
  claim succeeds == (span.first >= @first_open_hour)
  claim if fails { identical(self, old self) }
  claim if succeeds {
    every subject: StationHour {
      @reject_list.covers(subject)
        == ((old @reject_list).covers(subject) or reject_list.is_within(subject, station, span))
    }
  }

  claim identical(@archive, old @archive) and identical(@leases, old @leases)

  if span.first < @first_open_hour { fail Refusal.forgotten }
  @reject_list.add(station, span)

  // These leave the queue together, since it may be long.
  var left_short = Set<StationHour>()
  hours = @hours_reported(station, span)
  spec listed = self
  for at, hour in hours {
    invariant has_caught_up(listed, self, station, hours[..at], true)
    invariant every other in left_short { @backlog.is_queued(other) and @lacks_neighbors(other) }

    source = StationHour { station, hour }
    if @is_excluded(source) { continue }
    @exclude_reading(source)
    left_short.extend(@left_short_by(source))
  }

  @backlog.withdraw(left_short)
}

fn Dispatcher.exclude_reading(edit self, source: StationHour) {
  claim changes_one(old self, self, source, true)
  claim every other: StationHour {
    if (old self).lacks_neighbors(other) { @lacks_neighbors(other) }
  }

  @excluded.get_or_insert(source.hour, Excluded()).add(source.station)
  prove every other: StationHour {
    if (old self).lacks_neighbors(other) { @lacks_neighbors(other) }
  } by {
    helps_only_neighbors(old self, self, source, other)
  }

  @recheck_outdated_by(source)
}

// Lifts the exclusion from those hours.
pub fn Dispatcher.include(edit self, station: StationId, span: Span) {
  claim succeeds == (span.first >= @first_open_hour)
  claim if fails { identical(self, old self) }
  claim if succeeds {
    every subject: StationHour {
      @reject_list.covers(subject)
        == ((old @reject_list).covers(subject)
          and not reject_list.is_within(subject, station, span))
    }
  }

  claim identical(@archive, old @archive) and identical(@leases, old @leases)

  // To its neighbors, each reading that comes back is a late report.
  claim if succeeds {
    every other: StationHour {
      spec source = StationHour { ..other, station }
      if span.has(other.hour)
          and @reading_of(source) is not none
          and (old self).is_excluded(source)
          and @has_reported_near(other, source) {
        @backlog.has(other)
      }
    }
  }

  if span.first < @first_open_hour { fail Refusal.forgotten }
  @reject_list.remove(station, span)

  hours = @hours_reported(station, span)
  spec listed = self
  for at, hour in hours {
    invariant has_caught_up(listed, self, station, hours[..at], false)
    invariant if listed.strands_nothing() and listed.accounts_for_bundles() {
      overlooks_no_more(listed, self)
    }

    invariant every other: StationHour {
      spec source = StationHour { ..other, station }
      if listed.is_excluded(source)
          and not @is_excluded(source)
          and listed.has_reported_near(other, source) {
        @backlog.has(other)
      }
    }

    source = StationHour { station, hour }
    if @is_excluded(source) { @include_reading(source) }
  }
}

fn Dispatcher.include_reading(edit self, source: StationHour) {
  claim changes_one(old self, self, source, false)
  claim every other: StationHour {
    if @has_reported_near(other, source) { @is_scheduled(other) }
  }

  @excluded[source.hour].swap_remove(source.station)
  prove every other in @backlog.short {
    if (old self).strands_nothing() { @lacks_neighbors(other) or @has_reported_near(other, source) }
  } by {
    helps_only_neighbors(old self, self, source, other)
  }

  spec included = self
  @spread_news(source, is_correction: false)
  prove every other in @backlog.short {
    if (old self).strands_nothing() { @lacks_neighbors(other) }
  } by {
    prove @has_reported_near(other, source) == included.has_reported_near(other, source)
    prove @lacks_neighbors(other) == included.lacks_neighbors(other)
    prove @is_scheduled(other) or included.backlog.short.has(other)
  }

  prove if (old self).accounts_for_bundles() { overlooks_no_more(old self, self) } by {
    overlooks_only_source(old self, self, source)
  }
}

// Earliest first.
fn Dispatcher.hours_reported(self, station: StationId, span: Span) -> List<Hour> {
  claim every hour: Hour {
    result.has(hour) == (span.has(hour) and @reading_of(StationHour { station, hour }) is not none)
  }

  @hours.keys().filter(hour => span.has(hour) and @hours[hour].has(station)).sorted()
}

// The queued station-hours that counted on `source`, and have too few neighbors without it.
fn Dispatcher.left_short_by(self, source: StationHour) -> List<StationHour> {
  claim every other in result { @backlog.is_queued(other) and @lacks_neighbors(other) }

  place = @stations.all[source.station].place
  var found = List<StationHour>()
  for id, station in @stations.all {
    other = StationHour { ..source, station: StationId(id) }
    if other == source or not @backlog.is_queued(other) { continue }
    is_in_range = places.distance_within(place, station.place, @rules.radius) is not none
    if not (is_in_range or @archive.has_used(other, source.station)) { continue }
    if not @has_enough_neighbors(other, @rules) { found.push(other) }
  }

  found
}

pub fn Dispatcher.is_excluded(self, subject: StationHour) -> Bool {
  @excluded_at(subject.hour).has(subject.station)
}

fn Dispatcher.excluded_at(self, hour: Hour) -> read Excluded {
  @excluded.get(hour) else neighbors.nobody
}
