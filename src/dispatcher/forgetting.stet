// Closing old hours to reports, and deleting them.
part of dispatcher

// Closes the hours before `limit` to reports for good, and drops all that's known of them. An hour
// that still has work for a worker is kept, until a later call.
pub fn Dispatcher.forget_before(edit self, limit: Hour) {
  claim @first_open_hour == max(old @first_open_hour, limit)
  claim every subject: StationHour {
    @reject_list.covers(subject) == (subject.hour >= limit and (old @reject_list).covers(subject))
  }

  claim every id, bundle in (old @archive).bundles {
    bundle.subject.hour < limit
      or (@archive.bundles.get(id) == bundle
        and @archive.flags.get(id) == (old @archive).flags.get(id))
  }

  claim every subject: StationHour {
    @reading_of(subject) == (old self).reading_of(subject)
      or (subject.hour < limit and @has_forgotten(subject.hour))
  }

  // Nothing is forgotten while a worker still has to flag it.
  claim every id, bundle in (old @archive).bundles {
    (old @archive).flags.has(id) or @archive.bundles.get(id) == bundle
  }

  finished = @finished_before(limit)
  close_hours(edit self, limit, is_kept: hour => not finished.has(hour))
  @backlog.forget(finished)
  @archive.forget(finished)
  prove every subject: StationHour {
    if finished.has(subject.hour) {
      @reading_of(subject) is none and not @backlog.has(subject)
    } else {
      @reading_of(subject) == (old self).reading_of(subject)
        and @backlog.has(subject) == (old @backlog).has(subject)
    }
  }

  proof deleting_hours_spoils_no_others(old self, self)
}

// The hours before `limit` that have no work for a worker.
fn Dispatcher.finished_before(self, limit: Hour) -> Set<Hour> {
  claim every hour in result { hour < limit }
  claim every id, bundle in @archive.bundles {
    @archive.flags.has(id) or not result.has(bundle.subject.hour)
  }

  claim every subject: StationHour {
    if @backlog.is_queued(subject) { not result.has(subject.hour) }
  }

  var finished = Set.of(@hours.keys().filter(hour => hour < limit))
  for at, subject in @backlog.queue {
    invariant every hour in finished { hour < limit }
    invariant every done in 0..at { not finished.has(@backlog.queue[done].hour) }

    finished.swap_remove(subject.hour)
  }

  spec unqueued = finished
  for id, bundle in @archive.bundles {
    invariant every hour in finished { unqueued.has(hour) }

    if not @archive.flags.has(id) { finished.swap_remove(bundle.subject.hour) }
  }

  finished
}

// Closes the hours before `limit` to reports for good, and drops all that's known of them, finished
// or not.
pub fn Dispatcher.drop_before(edit self, limit: Hour) {
  claim @first_open_hour == max(old @first_open_hour, limit)
  claim every subject: StationHour {
    @reject_list.covers(subject) == (subject.hour >= limit and (old @reject_list).covers(subject))
  }

  claim @archive.last_id == old @archive.last_id

  // **Nothing is left** of the earlier hours.
  claim every hour: Hour { hour >= limit or @has_forgotten(hour) }
  claim every subject: StationHour { subject.hour >= limit or not @backlog.has(subject) }
  claim every _, bundle in @archive.bundles { bundle.subject.hour >= limit }

  // **Later hours lose nothing,** not even their order in the queue.
  claim every subject: StationHour {
    subject.hour < limit
      or (@reading_of(subject) == (old self).reading_of(subject)
        and @backlog.is_queued(subject) == (old @backlog).is_queued(subject)
        and @backlog.short.has(subject) == (old @backlog).short.has(subject))
  }

  claim @backlog.queue == (old @backlog).queue.filter(subject => subject.hour >= limit)
  claim every id, bundle in (old @archive).bundles {
    bundle.subject.hour < limit
      or (@archive.bundles.get(id) == bundle
        and @archive.flags.get(id) == (old @archive).flags.get(id)
        and @leases.lent_at.get(id) == (old @leases).lent_at.get(id)
        and @leases.overdue.has(id) == (old @leases).overdue.has(id))
  }

  var with_bundles = Set<Hour>()
  for id, bundle in @archive.bundles {
    invariant identical(self, Dispatcher { ..old self, leases: @leases })
    invariant every hour in with_bundles { hour < limit }
    invariant every other, done in @archive.bundles {
      if done.subject.hour < limit and not _rest.has(other) {
        with_bundles.has(done.subject.hour) and not @leases.has(other)
      }
    }

    invariant every other: BundleId {
      (@archive.bundles.get(other) is some(found) and found.subject.hour < limit)
        or (@leases.lent_at.get(other) == (old @leases).lent_at.get(other)
          and @leases.overdue.has(other) == (old @leases).overdue.has(other))
    }

    if bundle.subject.hour >= limit { continue }
    with_bundles.add(bundle.subject.hour)
    @leases.end(id)
  }

  close_hours(edit self, limit, is_kept: hour => hour >= limit)
  @backlog.drop_before(limit)
  @archive.forget(with_bundles)
  proof deleting_hours_spoils_no_others(old self, self)
}

// Closes the hours before `limit` to reports, and deletes the readings of those that aren't kept.
// It isn't a method, since it runs partway through a command, where the claims about every method
// don't hold.
fn close_hours(edit state: Dispatcher, limit: Hour, is_kept: fn(Hour) -> Bool) {
  state.first_open_hour = max(state.first_open_hour, limit)
  state.reject_list.forget_before(limit)
  state.hours.retain((hour, _) => is_kept(hour))
  state.excluded.retain((hour, _) => is_kept(hour))
}

// How many of the hours before `limit` would be kept by `forget_before`, once `rules` were set.
// Really setting them could queue more than a full server has room for.
pub fn Dispatcher.count_unfinished(self, limit: Hour, rules: Rules) -> Size {
  var finished = @finished_before(limit)
  if rules != @rules {
    for subject in @backlog.short {
      if finished.has(subject.hour) and @has_enough_neighbors(subject, rules) {
        finished.swap_remove(subject.hour)
      }
    }
  }

  @hours.count((hour, _) => hour < limit and not finished.has(hour))
}

pub fn Dispatcher.has_forgotten(self, hour: Hour) -> Bool {
  hour < @first_open_hour and not @hours.has(hour)
}

pub fn Dispatcher.has_forgotten_all_before(self, limit: Hour) -> Bool {
  limit <= @first_open_hour and @hours.all((hour, _) => hour >= limit)
}
