// Every term that the Dispatcher's claims are stated in. None of this runs.
part of dispatcher

// ## Readings and their neighbors

spec fn Dispatcher.reading_of(self, subject: StationHour) -> Reading? {
  @hours.get(subject.hour)?.get(subject.station)
}

spec fn Dispatcher.lacks_neighbors(self, subject: StationHour) -> Bool {
  @hours.get(subject.hour) is some(readings)
    and neighbors.count(
      @stations.all,
      readings,
      @excluded_at(subject.hour),
      subject.station,
      @rules.radius,
    ) < @rules.min_neighbors
}

// Whether `other` has reported within the radius of `subject` for the same hour, excluded or not.
spec fn Dispatcher.has_reported_near(self, other: StationHour, subject: StationHour) -> Bool {
  other.hour == subject.hour
    and @hours.get(subject.hour) is some(readings)
    and neighbors.counts(
      other.station, @stations.all, readings, neighbors.nobody, subject.station, @rules.radius,
    )
}

spec fn Dispatcher.are_within(self, center: StationId, other: StationId, radius: Distance) -> Bool {
  center < @stations.all.size
    and other < @stations.all.size
    and places.measured_within(@stations.all[center].place, @stations.all[other].place, radius)
      is not none
}

// An hour's readings are as they were, and so is which of them are excluded.
spec fn keeps_hour(before: Dispatcher, after: Dispatcher, hour: Hour) -> Bool {
  identical(after.hours.get(hour), before.hours.get(hour))
    and identical(after.excluded.get(hour), before.excluded.get(hour))
}

// ## Bundles

// The second of these only stays true because of the first, so they're claimed together.
spec fn Dispatcher.accounts_for_bundles(self) -> Bool {
  @keeps_readings_of_bundles() and @rechecks_exclusions()
}

// Each station-hour that's in a bundle, as its subject or as a neighbor, still has a reading.
spec fn Dispatcher.keeps_readings_of_bundles(self) -> Bool {
  every _, bundle in @archive.bundles {
    bundle.subject.station < @stations.all.size
      and @reading_of(bundle.subject) is not none
      and every neighbor in bundle.neighbors {
        @reading_of(StationHour { ..bundle.subject, station: neighbor.station }) is not none
      }
  }
}

// **Real neighbors.** The bundle follows today's rules, and its readings are the latest that were
// reported for its hour. It has each neighbor that has reported and isn't excluded, once.
spec fn Dispatcher.matches_reports(self, bundle: Bundle) -> Bool {
  subject = bundle.subject
  readings = @hours.get(subject.hour) else return false
  bundle.rules == @rules
    and readings.get(subject.station) == bundle.reading
    and neighbors.are_all(
      bundle.neighbors,
      @stations.all,
      readings,
      @excluded_at(subject.hour),
      subject.station,
      @rules.radius,
    )
}

// Whether a bundle is the newest for one of the readings that are kept.
spec fn Dispatcher.is_standing(self, id: BundleId, bundle: Bundle) -> Bool {
  bundle.subject.station < @stations.all.size
    and @reading_of(bundle.subject) is not none
    and @archive.is_newest(id, bundle)
}

// Whether a bundle was made with that station-hour's reading, as its own or as a neighbor's.
spec fn rests_on(bundle: Bundle, source: StationHour) -> Bool {
  bundle.subject == source or has_neighbor(bundle, source)
}

spec fn has_neighbor(bundle: Bundle, source: StationHour) -> Bool {
  bundle.subject.hour == source.hour
    and any neighbor in bundle.neighbors { neighbor.station == source.station }
}

// What a bundle calls a station.
spec fn Dispatcher.name_in(self, id: BundleId, station: StationId) -> Name? {
  @archive.name_kept(id, station) else @stations.all.get(station)?.name
}

// The bundles that are with a worker, or are on offer again, are just those that have no flag.
spec fn Dispatcher.leases_are_right(self) -> Bool {
  every id: BundleId {
    @leases.has(id) == (@archive.bundles.has(id) and not @archive.flags.has(id))
  }
}

// ## The backlog

// Every reading is queued, has had a bundle or is waiting for neighbors. Any that's waiting really
// does have too few.
spec fn Dispatcher.strands_nothing(self) -> Bool {
  @tracks_every_reading() and every subject in @backlog.short { @lacks_neighbors(subject) }
}

// The backlog only has station-hours that have reported, and it has all that have had no bundle.
spec fn Dispatcher.tracks_every_reading(self) -> Bool {
  every subject: StationHour {
    if @reading_of(subject) is none {
      not @backlog.has(subject)
    } else {
      subject.station < @stations.all.size
        and (@backlog.has(subject) or @archive.has_released(subject))
    }
  }
}

// Whether a station-hour is queued, or is waiting because it has too few neighbors. A recheck is
// always queued, unless its hour has had an excluded reading.
spec fn Dispatcher.is_scheduled(self, subject: StationHour) -> Bool {
  @backlog.is_queued(subject)
    or (@backlog.short.has(subject)
      and @lacks_neighbors(subject)
      and (@excluded.has(subject.hour) or not @archive.has_released(subject)))
}

// What was queued stays queued until its bundle is released. Only if today's rules leave it short
// of neighbors may it go back to waiting for them.
spec fn keeps_queued_work(before: Dispatcher, after: Dispatcher) -> Bool {
  every subject: StationHour {
    if before.backlog.is_queued(subject) {
      after.backlog.is_queued(subject)
        or after.has_released_since(before, subject)
        or (after.backlog.short.has(subject) and after.lacks_neighbors(subject))
    }
  }
}

// What was short of neighbors goes on waiting, until it's queued or its hour is forgotten.
spec fn keeps_short_work(before: Dispatcher, after: Dispatcher) -> Bool {
  every subject in before.backlog.short {
    after.backlog.short.has(subject)
      or after.backlog.is_queued(subject)
      or after.has_forgotten(subject.hour)
      or after.has_released_since(before, subject)
  }
}

spec fn Dispatcher.has_released_since(self, before: Dispatcher, subject: StationHour) -> Bool {
  any id, bundle in @archive.bundles {
    bundle.subject == subject and not before.archive.bundles.has(id)
  }
}

// Whether a station-hour is still queued, still short or still neither.
spec fn is_in_place(before: Dispatcher, after: Dispatcher, subject: StationHour) -> Bool {
  after.backlog.is_queued(subject) == before.backlog.is_queued(subject)
    and after.backlog.short.has(subject) == before.backlog.short.has(subject)
}

spec fn only_adds_work(before: Dispatcher, after: Dispatcher) -> Bool {
  every subject: StationHour {
    (if before.backlog.is_queued(subject) { after.backlog.is_queued(subject) })
      and if before.backlog.has(subject) { after.backlog.has(subject) }
  }
}

// Nothing has changed but that some readings were scheduled.
spec fn only_schedules(before: Dispatcher, after: Dispatcher) -> Bool {
  identical(after, Dispatcher { ..before, backlog: after.backlog })
    and only_adds_work(before, after)
    and every subject: StationHour {
      is_in_place(before, after, subject)
        or (after.is_scheduled(subject)
          and after.reading_of(subject) is not none
          and subject.station < after.stations.all.size)
    }
}

// ## Late readings

spec fn overlooks_no_more(before: Dispatcher, after: Dispatcher) -> Bool {
  every id, _ in after.archive.bundles {
    every station: StationId {
      if after.overlooks(id, station) { before.overlooks(id, station) }
    }
  }
}

// Whether a station-hour's newest bundle lacks that station's reading, and no recheck is pending.
spec fn Dispatcher.overlooks(self, id: BundleId, station: StationId) -> Bool {
  @archive.bundles.get(id) is some(bundle)
    and @archive.is_newest(id, bundle)
    and @lacks_reading(id, bundle, station)
    and not @backlog.has(bundle.subject)
}

// Whether a bundle is without another station's reading that's within its radius and isn't
// excluded.
spec fn Dispatcher.lacks_reading(self, id: BundleId, bundle: Bundle, station: StationId) -> Bool {
  source = StationHour { ..bundle.subject, station }
  source != bundle.subject
    and @reading_of(source) is not none
    and not @is_excluded(source)
    and @are_within(bundle.subject.station, station, @archive.inherited.radius_of(id, bundle))
    and not has_neighbor(bundle, source)
}

// Each newest bundle that lacks that reading has a recheck pending.
spec fn Dispatcher.rechecks_all_that_lack(self, source: StationHour) -> Bool {
  every id, bundle in @archive.bundles {
    if bundle.subject.hour == source.hour
        and @is_standing(id, bundle)
        and @lacks_reading(id, bundle, source.station) {
      @backlog.has(bundle.subject)
    }
  }
}

// Whether a bundle has `source` as a neighbor, or lacks it though its own radius, which is wider
// than today's, reaches it.
spec fn Dispatcher.uses_or_reaches(
  self,
  id: BundleId,
  bundle: Bundle,
  source: StationHour,
) -> Bool {
  has_neighbor(bundle, source)
    or (bundle.subject.hour == source.hour
      and @archive.inherited.radius_of(id, bundle) > @rules.radius
      and @lacks_reading(id, bundle, source.station))
}

// ## Exclusions

// Only a reading can be excluded, and in an open hour it is just if the reject list says so.
spec fn Dispatcher.follows_reject_list(self) -> Bool {
  every subject: StationHour {
    if @reading_of(subject) is none {
      not @is_excluded(subject)
    } else {
      subject.hour < @first_open_hour or @is_excluded(subject) == @reject_list.covers(subject)
    }
  }
}

// A bundle that has an excluded neighbor has been superseded, or is in the backlog for a recheck.
spec fn Dispatcher.rechecks_exclusions(self) -> Bool {
  every id, bundle in @archive.bundles {
    if @archive.is_newest(id, bundle) and @has_excluded_neighbor(bundle) {
      @backlog.has(bundle.subject)
    }
  }
}

spec fn Dispatcher.has_excluded_neighbor(self, bundle: Bundle) -> Bool {
  any neighbor in bundle.neighbors {
    @is_excluded(StationHour { ..bundle.subject, station: neighbor.station })
  }
}

// One reading has been excluded or included, and that has only added work.
spec fn changes_one(
  before: Dispatcher,
  after: Dispatcher,
  source: StationHour,
  is_excluded: Bool,
) -> Bool {
  identical(after, Dispatcher { ..before, backlog: after.backlog, excluded: after.excluded })
    and only_adds_work(before, after)
    and every subject: StationHour {
      after.is_excluded(subject)
        == if subject == source { is_excluded } else { before.is_excluded(subject) }
    }
}

// The same for a station's readings at each of `hours`.
spec fn has_caught_up(
  before: Dispatcher,
  after: Dispatcher,
  station: StationId,
  hours: [Hour],
  is_excluded: Bool,
) -> Bool {
  identical(after, Dispatcher { ..before, backlog: after.backlog, excluded: after.excluded })
    and only_adds_work(before, after)
    and (if before.strands_nothing() { after.strands_nothing() })
    and (if before.accounts_for_bundles() { after.accounts_for_bundles() })
    and every subject: StationHour {
      spec is_done = subject.station == station and hours.has(subject.hour)
      after.is_excluded(subject) == if is_done { is_excluded } else { before.is_excluded(subject) }
    }
}
