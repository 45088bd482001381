// Taking in a reading.
part of dispatcher

// A second report for a station-hour corrects the first. Repeating one does nothing, so a client
// can safely retry. Any other report needs a new bundle for its own station and for each neighbor,
// which is a recheck for those that have had one. It also rechecks each bundle whose own radius
// reaches it, and a correction rechecks whatever used the reading that it replaces. An excluded
// reading only needs its own bundle.
pub fn Dispatcher.report(edit self, subject: StationHour, reading: Reading) {
  claim succeeds == (subject.hour >= @first_open_hour)
  claim if succeeds { @reading_of(subject) == reading }
  claim every other: StationHour {
    other == subject or @reading_of(other) == (old self).reading_of(other)
  }

  claim identical(@archive, old @archive)

  // **Late reports.** News queues a recheck of each released bundle that it bears on.
  claim if succeeds and (old self).reading_of(subject) != reading {
    @is_scheduled(subject) and every other: StationHour {
      if @has_reported_near(other, subject) and not @is_excluded(subject) { @is_scheduled(other) }
    }
  }

  // An excluded reading disturbs no other station.
  claim if @is_excluded(subject) {
    every other: StationHour { other == subject or is_in_place(old self, self, other) }
  }

  // **No result is left resting on a withdrawn reading,** whatever the rules have become. If it's
  // excluded, then `rechecks_exclusions` has seen to that already.
  claim if succeeds and (old self).reading_of(subject) is some(earlier) and earlier != reading {
    every id, bundle in @archive.bundles {
      if @is_standing(id, bundle) and rests_on(bundle, subject) and not @is_excluded(subject) {
        @is_scheduled(bundle.subject)
      }
    }
  }

  if subject.hour < @first_open_hour { fail Refusal.forgotten }
  edit readings = @hours.get_or_insert(subject.hour, Readings())
  replaced = readings.get(subject.station)
  if replaced == reading { return }
  readings[subject.station] = reading
  if replaced is none and @reject_list.has(subject) {
    @excluded.get_or_insert(subject.hour, Excluded()).add(subject.station)
  }

  prove every other in @backlog.short {
    if (old self).strands_nothing() {
      @lacks_neighbors(other) or (@has_reported_near(other, subject) and not @is_excluded(subject))
    }
  } by {
    helps_only_neighbors(old self, self, subject, other)
  }

  spec recorded = self
  @schedule(subject)
  prove if (old self).accounts_for_bundles() { @accounts_for_bundles() } by {
    keeps_rechecks(old self, self)
  }

  if not @is_excluded(subject) { @spread_news(subject, is_correction: replaced is not none) }
  prove only_adds_work(old self, self)
  prove if (old self).strands_nothing() { @tracks_every_reading() }
  prove every other in @backlog.short {
    if (old self).strands_nothing() { @lacks_neighbors(other) }
  } by {
    prove @has_reported_near(other, subject) == recorded.has_reported_near(other, subject)
    prove @lacks_neighbors(other) == recorded.lacks_neighbors(other)
    prove @is_scheduled(other) or recorded.backlog.short.has(other)
  }

  prove if (old self).accounts_for_bundles() { overlooks_no_more(old self, self) } by {
    overlooks_only_source(old self, self, subject)
  }
}
