// Releasing bundles, lending them to workers, and taking their flags.
part of dispatcher

// Picks a bundle for a worker. Those that other workers left unflagged come first, just as they
// were.
pub fn Dispatcher.hand_out(edit self, now: Moment) -> BundleId? {
  // A worker is only turned away when nothing is queued or overdue.
  claim if result is none { @backlog.queue.is_empty() and @leases.overdue.is_empty() }

  // It's never given a bundle that has a flag, or that's still lent to another worker.
  claim if result is some(id) and (old self).leases_are_right() {
    @archive.bundles.has(id) and not @archive.flags.has(id) and not (old @leases).lent_at.has(id)
  }

  // The bundle that it gets is lent from now on, so the next worker won't get it too.
  claim if result is some(id) { @leases.lent_at.get(id) == now }

  id = try (@leases.overdue.first()?.key else @release())
  @leases.lend(id, now)
  id
}

// Releases a bundle for the station-hour that has been ready the longest, with every neighbor that
// has reported by now and isn't excluded.
fn Dispatcher.release(edit self) -> BundleId? {
  claim identical(self, Dispatcher { ..old self, backlog: @backlog, archive: @archive })
  claim @archive.flags == old @archive.flags
  claim every id, _ in @archive.bundles { (old @archive).bundles.has(id) or result == id }
  claim match result {
    some(id) => not (old @archive).bundles.has(id)
      and @archive.bundles.get(id) is some(bundle)
      and @matches_reports(bundle)
    none => @backlog.queue.is_empty()
  }

  loop {
    invariant identical(self, Dispatcher { ..old self, backlog: @backlog })
    invariant keeps_queued_work(old self, self) and keeps_short_work(old self, self)
    invariant if (old self).strands_nothing() { @strands_nothing() }
    invariant every other: StationHour { @backlog.has(other) == (old @backlog).has(other) }

    subject = try @backlog.dequeue()
    if @bundle_for(subject) is some(bundle) {
      prove not @has_excluded_neighbor(bundle)
      prove every neighbor in bundle.neighbors {
        @reading_of(StationHour { ..subject, station: neighbor.station }) is not none
      }

      id = @archive.add(bundle)
      prove every earlier, other in (old @archive).bundles {
        if @archive.is_newest(earlier, other) {
          other.subject != subject and (old @archive).is_newest(earlier, other)
        }
      }

      prove if (old self).keeps_readings_of_bundles() { @keeps_readings_of_bundles() }
      prove if (old self).rechecks_exclusions() { @rechecks_exclusions() } by {
        prove every other: StationHour {
          other == subject or @backlog.has(other) == (old @backlog).has(other)
        }
      }

      return id
    }

    // The rules are stricter than they were when it was queued.
    @backlog.hold(subject)
  }
}

fn Dispatcher.bundle_for(self, subject: StationHour) -> Bundle? {
  claim (result is none) == @lacks_neighbors(subject)
  claim if result is some(bundle) { bundle.subject == subject and @matches_reports(bundle) }

  Bundle.of(subject, @hours[subject.hour][subject.station], @rules, @neighbors_of(subject))
}

fn Dispatcher.neighbors_of(self, subject: StationHour) -> List<Neighbor> {
  neighbors.find(
    @stations.all,
    @hours[subject.hour],
    @excluded_at(subject.hour),
    subject.station,
    @rules.radius,
  )
}

// A flag is welcome from any worker, even after its lease has run out.
pub fn Dispatcher.set_flag(edit self, id: BundleId, flag: Flag) {
  claim if succeeds { @archive.flags.get(id) == flag }
  claim every other, _ in @archive.flags {
    (old @archive).flags.has(other) or (succeeds and other == id)
  }

  @archive.set_flag(id, flag)
  @leases.end(id)
}

// Has a lease begin again, unless the bundle is no longer lent.
pub fn Dispatcher.renew_lease(edit self, id: BundleId, now: Moment) {
  claim identical(self, Dispatcher { ..old self, leases: @leases })
  claim every other, start in (old @leases).lent_at {
    @leases.lent_at.get(other) == if other == id { now } else { start }
  }

  if @leases.lent_at.has(id) { @leases.lend(id, now) }
}

pub fn Dispatcher.expire_leases(edit self, now: Moment, length: Duration) {
  claim every id, start in (old @leases).lent_at {
    if now - start >= length { @leases.overdue.has(id) }
  }

  expired = @leases.expired(now, length)
  for at, id in expired {
    // The prover finds these by itself, but slowly.
    invariant every done in expired[..at] { @leases.overdue.has(done) }
    invariant every other: BundleId { @leases.has(other) == (old @leases).has(other) }

    @leases.mark_overdue(id)
  }
}
