// Finds the station-hours that a new, corrected, excluded or included reading bears on, and puts
// them in the backlog.
part of dispatcher

// Schedules each other station-hour that a late reading bears on, with today's neighbors first.
fn Dispatcher.spread_news(edit self, source: StationHour, is_correction: Bool) {
  claim only_schedules(old self, self) and source.station < @stations.all.size
  claim every other: StationHour {
    if @has_reported_near(other, source) { @is_scheduled(other) }
  }

  claim @rechecks_all_that_lack(source)
  claim every id, bundle in @archive.bundles {
    if is_correction and @is_standing(id, bundle) and has_neighbor(bundle, source) {
      @is_scheduled(bundle.subject)
    }
  }

  @schedule_near(source)
  prove every id, bundle in @archive.bundles {
    if bundle.subject.hour == source.hour
        and @is_standing(id, bundle)
        and @lacks_reading(id, bundle, source.station) {
      @has_reported_near(bundle.subject, source) or @uses_or_reaches(id, bundle, source)
    }
  } by {
    center = @stations.all[bundle.subject.station].place
    late = @stations.all[source.station].place
    places.wider_reaches_more(center, late, @archive.inherited.radius_of(id, bundle), @rules.radius)
    places.is_same_both_ways(center, late, @rules.radius)
  }

  if is_correction or @has_wider_bundles(source.hour) { @recheck_outdated_by(source) }
}

// Schedules each station-hour that has `source` as a neighbor, even one that's excluded itself.
fn Dispatcher.schedule_near(edit self, source: StationHour) {
  claim only_schedules(old self, self) and source.station < @stations.all.size
  claim every other: StationHour {
    if @has_reported_near(other, source) {
      @is_scheduled(other)
    } else {
      is_in_place(old self, self, other)
    }
  }

  readings = @hours[source.hour]
  found = neighbors.find(@stations.all, readings, neighbors.nobody, source.station, @rules.radius)
  for at, near in found {
    invariant only_schedules(old self, self)
    invariant every done in found[..at] {
      @is_scheduled(StationHour { ..source, station: done.station })
    }

    invariant every other: StationHour {
      (old self).has_reported_near(other, source) or is_in_place(old self, self, other)
    }

    @schedule(StationHour { ..source, station: near.station })
  }

  prove every other: StationHour {
    if (old self).has_reported_near(other, source) { @is_scheduled(other) }
  } by {
    prove any near in found { other == StationHour { ..source, station: near.station } }
  }
}

// Schedules each station-hour whose newest bundle has `source` as a neighbor, whether or not it's
// within today's radius. An exclusion relies on that for all of its rechecks. Unless `source` is
// excluded, it also schedules those whose newest bundle has a wider radius that reaches it.
fn Dispatcher.recheck_outdated_by(edit self, source: StationHour) {
  claim only_schedules(old self, self)
  claim every id, bundle in @archive.bundles {
    if @is_standing(id, bundle) and @uses_or_reaches(id, bundle, source) {
      @is_scheduled(bundle.subject)
    }
  }

  may_reach = @has_wider_bundles(source.hour) and not @is_excluded(source)
  for id in 0..@stations.all.size {
    invariant only_schedules(old self, self)
    invariant every done, bundle in @archive.bundles {
      if bundle.subject.station < id
          and @is_standing(done, bundle)
          and @uses_or_reaches(done, bundle, source) {
        @is_scheduled(bundle.subject)
      }
    }

    other = StationHour { ..source, station: StationId(id) }
    if @backlog.is_queued(other) or not @hours[other.hour].has(other.station) { continue }
    if @archive.has_used(other, source.station) or (may_reach and @reaches(other, source.station)) {
      @schedule(other)
    }
  }
}

// Without any, a late report bears on today's neighbors alone, and needn't look further.
fn Dispatcher.has_wider_bundles(self, hour: Hour) -> Bool {
  @archive.widest_radius(hour) > @rules.radius
}

// Whether another station is within the radius of a station-hour's newest bundle.
fn Dispatcher.reaches(self, subject: StationHour, station: StationId) -> Bool {
  claim every id, bundle in @archive.bundles {
    if bundle.subject == subject and @archive.is_newest(id, bundle) {
      result
        == (station != subject.station
          and @are_within(subject.station, station, @archive.inherited.radius_of(id, bundle)))
    }
  }

  radius = @archive.newest_radius(subject) else return false
  center = @stations.all[subject.station].place
  station != subject.station
    and places.distance_within(center, @stations.all[station].place, radius) is not none
}

// Puts a station-hour that has news in the backlog.
fn Dispatcher.schedule(edit self, subject: StationHour) {
  claim identical(self, Dispatcher { ..old self, backlog: @backlog })
  claim @is_scheduled(subject)
  claim if (old @backlog).is_queued(subject) { @backlog.is_queued(subject) }
  claim every other: StationHour { other == subject or is_in_place(old self, self, other) }

  if @backlog.is_queued(subject) { return }

  // One that was released had enough neighbors then, so they needn't be counted for its recheck,
  // unless an exclusion may have taken some away.
  had_enough = @archive.has_released(subject) and not @excluded.has(subject.hour)
  if had_enough or @has_enough_neighbors(subject, @rules) {
    @backlog.enqueue(subject)
  } else {
    @backlog.hold(subject)
  }
}

pub fn Dispatcher.has_enough_neighbors(self, subject: StationHour, rules: Rules) -> Bool {
  claim if rules == @rules { result == not @lacks_neighbors(subject) }

  readings = @hours[subject.hour]
  neighbors.has_at_least(
    rules.min_neighbors,
    @stations.all,
    readings,
    @excluded_at(subject.hour),
    subject.station,
    rules.radius,
  )
}
