// All that the server knows, and the rules for changing it. Nothing here waits or reads a clock.
part dispatcher/exclusions
part dispatcher/reports
part dispatcher/scheduling
part dispatcher/terms
part proofs/dispatcher

import bytes { Bytes }
import server/state_machine
import ./archive { Archive, BundleId, Flag, Inherited, PastName }
import ./backlog { Backlog }
import ./bundles { Bundle, Rules, StationHour }
import ./leases { Leases }
import ./neighbors { Excluded, Neighbor, Readings }
import ./places
import ./refusal { Refusal }
import ./reject_list { RejectList }
import ./spans { Span }
import ./stations { Name, Station, StationId, Stations }
import ./units { Distance, Hour, Reading }

pub type Dispatcher {
  pub readonly rules: Rules,
  pub readonly stations: Stations = Stations(),
  pub readonly archive: Archive = Archive(),
  pub readonly first_open_hour: Hour = 0,  // Earlier hours take no more reports.
  pub readonly hours: Map<Hour, Readings> = Map(),
  pub readonly backlog: Backlog = Backlog(),
  pub readonly leases: Leases = Leases(),
  pub readonly reject_list: RejectList = RejectList(),  // It has just the hours that are open.

  // The readings that are excluded, even in hours that are closed. An hour that has had one keeps
  // its entry until it's forgotten.
  excluded: Map<Hour, Excluded> = Map(),
}
  // **Results are final.** No client's command changes or removes a bundle or its flag.
  claim every method except [restore, forget_before, drop_before] {
    archive.keeps_results(old @archive, @archive)
  }

  // Whichever command releases a bundle, it's made from the reports.
  claim every method except [restore] {
    every id, bundle in @archive.bundles {
      (old @archive).bundles.has(id) or @matches_reports(bundle)
    }
  }

  // Only the operator changes the rules, only a report changes a reading, and no station moves.
  claim every method except [restore, set_rules] { @rules == old @rules }
  claim every method except [restore, report, forget_before, drop_before] {
    identical(@hours, old @hours)
  }
  claim every method { stations.stay_put(old @stations.all, @stations.all) }
  claim every method except [rename] { (old @stations).all.is_prefix_of(@stations.all) }

  // **No name ever stands for two stations.**
  claim every method { stations.keeps_owners(old @stations, @stations) }

  // **A bundle keeps the names that it was released with,** which were the stations' names then.
  claim every method except [restore] {
    every id, _ in @archive.bundles {
      every station: StationId {
        if station < (old @stations).all.size {
          @name_in(id, station)
            == if (old @archive).bundles.has(id) {
              (old self).name_in(id, station)
            } else {
              @stations.all[station].name
            }
        }
      }
    }
  }

  // Only the operator closes an hour to reports.
  claim every method except [restore, forget_before, drop_before] {
    @first_open_hour == old @first_open_hour
  }

  // **No recheck is dropped,** and nor is a first check, unless the operator asks for that.
  claim every method except [restore, drop_before] { keeps_queued_work(old self, self) }
  claim every method except [restore] { keeps_short_work(old self, self) }

  // **No reading is stranded.** `schedule` is exempt because it runs partway through a report.
  claim every method except [restore, schedule] {
    if (old self).strands_nothing() { @strands_nothing() }
  }

  // Only the operator changes the reject list.
  claim every method except [restore, exclude, include, forget_before, drop_before] {
    identical(@reject_list, old @reject_list)
  }

  // **The reject list is obeyed.** The two helpers run once it has changed, to catch up with it.
  claim every method except [restore, exclude_reading, include_reading] {
    if (old self).follows_reject_list() { @follows_reject_list() }
  }

  // An hour only counts as having had an excluded reading if the operator listed a station for it.
  claim every method except [restore, exclude, exclude_reading] {
    every hour, _ in @excluded {
      (old @excluded).has(hour)
        or any station: StationId { @reject_list.covers(StationHour { station, hour }) }
    }
  }

  // In a closed hour, a reading stays excluded or included for as long as it's kept.
  claim every method except [restore, exclude_reading, include_reading] {
    every subject: StationHour {
      if subject.hour < @first_open_hour and @reading_of(subject) is not none {
        @is_excluded(subject) == (old self).is_excluded(subject)
      }
    }
  }

  // **An excluded reading is nobody's neighbor** in a new bundle, and an old one gets a recheck.
  claim every method except [restore] {
    every id, bundle in @archive.bundles {
      (old @archive).bundles.has(id) or not @has_excluded_neighbor(bundle)
    }
  }

  claim every method except [restore] {
    if (old self).rechecks_exclusions() { @rechecks_exclusions() }
  }

  // A new bundle goes by its own radius, and nothing changes what an old one counts as.
  claim every method except [restore] { @archive.inherited == old @archive.inherited }

  // **No late reading is overlooked,** whatever the rules have become. Saved data may have some
  // that an earlier build overlooked, but no command adds to those.
  claim every method except [restore] {
    if (old self).strands_nothing() and (old self).rechecks_exclusions() {
      overlooks_no_more(old self, self)
    }
  }

  // **No bundle is abandoned.** `release` is exempt because `hand_out` lends its bundle next.
  claim every method except [restore, release] {
    if (old self).leases_are_right() { @leases_are_right() }
  }

  // **Only workers give flags.**
  claim every method except [restore, set_flag] {
    every id, _ in @archive.flags { (old @archive).flags.has(id) }
  }

pub fn Dispatcher.new(rules: Rules) -> Dispatcher {
  claim result.leases_are_right() and result.strands_nothing()
  claim result.follows_reject_list() and result.rechecks_exclusions()

  Dispatcher { rules }
}

// The rules apply to every bundle that's released from now on.
pub fn Dispatcher.set_rules(edit self, rules: Rules) {
  claim @rules == rules

  @rules = rules
  waiting = @backlog.short.keys()
  for at, subject in waiting {
    invariant identical(self, Dispatcher { ..old self, rules, backlog: @backlog })
    invariant every other: StationHour { @backlog.has(other) == (old @backlog).has(other) }
    invariant every other in @backlog.short { (old @backlog).short.has(other) }
    invariant every done in waiting[..at] {
      if @backlog.short.has(done) { @lacks_neighbors(done) }
    }

    if @has_enough_neighbors(subject, @rules) { @backlog.enqueue(subject) }
  }
}

pub fn Dispatcher.add_station(edit self, station: Station) {
  @stations.add(station)
  prove every subject in @backlog.short {
    if (old self).strands_nothing() { @lacks_neighbors(subject) }
  } by {
    new_station_helps_nobody(old self, self, subject)
  }
}

// All else knows a station by its id. Only the bundles that are already released keep the old name.
pub fn Dispatcher.rename(edit self, from: Name, to: Name) {
  // **A rename makes no work and takes none away.** The queue and the leases are as they were.
  claim identical(self, Dispatcher { ..old self, stations: @stations, archive: @archive })
  claim identical(@archive.bundles, old @archive.bundles) and @archive.flags == old @archive.flags
  claim every subject: StationHour {
    @lacks_neighbors(subject) == (old self).lacks_neighbors(subject)
  }

  claim succeeds == (old @stations).accepts_rename(from, to)
  claim if succeeds { @stations.has_renamed(from, to) }
  claim if fails or (old @stations).has_renamed(from, to) { identical(self, old self) }
  claim every id, station in old @stations.all {
    station.name == from or @stations.all[id] == station
  }

  if @stations.rename(from, to) is some(station) { @archive.keep_name(station, from) }
}

fn Dispatcher.neighbors_of(self, subject: StationHour) -> List<Neighbor> {
  neighbors.find(
    @stations.all,
    @hours[subject.hour],
    @excluded_at(subject.hour),
    subject.station,
    @rules.radius,
  )
}

// ## Work

// Picks a bundle for a worker. Those that other workers left unflagged come first, just as they
// were.
pub fn Dispatcher.hand_out(edit self, now: Moment) -> BundleId? {
  // A worker is only turned away when nothing is queued or overdue.
  claim if result is none { @backlog.queue.is_empty() and @leases.overdue.is_empty() }

  // It's never given a bundle that has a flag, or that's still lent to another worker.
  claim if result is some(id) and (old self).leases_are_right() {
    @archive.bundles.has(id) and not @archive.flags.has(id) and not (old @leases).lent_at.has(id)
  }

  // The bundle that it gets is lent from now on, so the next worker won't get it too.
  claim if result is some(id) { @leases.lent_at.get(id) == now }

  id = try (@leases.overdue.first()?.key else @release())
  @leases.lend(id, now)
  id
}

// Releases a bundle for the station-hour that has been ready the longest, with every neighbor that
// has reported by now and isn't excluded.
fn Dispatcher.release(edit self) -> BundleId? {
  claim identical(self, Dispatcher { ..old self, backlog: @backlog, archive: @archive })
  claim @archive.flags == old @archive.flags
  claim every id, _ in @archive.bundles { (old @archive).bundles.has(id) or result == id }
  claim match result {
    some(id) => not (old @archive).bundles.has(id)
      and @archive.bundles.get(id) is some(bundle)
      and @matches_reports(bundle)
    none => @backlog.queue.is_empty()
  }

  loop {
    invariant identical(self, Dispatcher { ..old self, backlog: @backlog })
    invariant keeps_queued_work(old self, self) and keeps_short_work(old self, self)
    invariant if (old self).strands_nothing() { @strands_nothing() }
    invariant every other: StationHour { @backlog.has(other) == (old @backlog).has(other) }

    subject = try @backlog.dequeue()
    if @bundle_for(subject) is some(bundle) {
      prove not @has_excluded_neighbor(bundle)
      prove every neighbor in bundle.neighbors {
        @reading_of(StationHour { ..subject, station: neighbor.station }) is not none
      }

      id = @archive.add(bundle)
      prove every earlier, other in (old @archive).bundles {
        if @archive.is_newest(earlier, other) {
          other.subject != subject and (old @archive).is_newest(earlier, other)
        }
      }

      return id
    }

    // The rules are stricter than they were when it was queued.
    @backlog.hold(subject)
  }
}

fn Dispatcher.bundle_for(self, subject: StationHour) -> Bundle? {
  claim (result is none) == @lacks_neighbors(subject)
  claim if result is some(bundle) { bundle.subject == subject and @matches_reports(bundle) }

  Bundle.of(subject, @hours[subject.hour][subject.station], @rules, @neighbors_of(subject))
}

// A flag is welcome from any worker, even after its lease has run out.
pub fn Dispatcher.set_flag(edit self, id: BundleId, flag: Flag) {
  claim if succeeds { @archive.flags.get(id) == flag }
  claim every other, _ in @archive.flags {
    (old @archive).flags.has(other) or (succeeds and other == id)
  }

  @archive.set_flag(id, flag)
  @leases.end(id)
}

// Has a lease begin again, unless the bundle is no longer lent.
pub fn Dispatcher.renew_lease(edit self, id: BundleId, now: Moment) {
  claim identical(self, Dispatcher { ..old self, leases: @leases })
  claim every other, start in (old @leases).lent_at {
    @leases.lent_at.get(other) == if other == id { now } else { start }
  }

  if @leases.lent_at.has(id) { @leases.lend(id, now) }
}

pub fn Dispatcher.expire_leases(edit self, now: Moment, length: Duration) {
  claim every id, start in (old @leases).lent_at {
    if now - start >= length { @leases.overdue.has(id) }
  }

  expired = @leases.expired(now, length)
  for at, id in expired {
    // The prover finds these by itself, but slowly.
    invariant every done in expired[..at] { @leases.overdue.has(done) }
    invariant every other: BundleId { @leases.has(other) == (old @leases).has(other) }

    @leases.mark_overdue(id)
  }
}

// ## Forgetting

// Closes the hours before `limit` to reports for good, and drops all that's known of them. An hour
// that still has work for a worker is kept, until a later call.
pub fn Dispatcher.forget_before(edit self, limit: Hour) {
  claim @first_open_hour == max(old @first_open_hour, limit)
  claim every subject: StationHour {
    @reject_list.covers(subject) == (subject.hour >= limit and (old @reject_list).covers(subject))
  }

  claim every id, bundle in (old @archive).bundles {
    bundle.subject.hour < limit
      or (@archive.bundles.get(id) == bundle
        and @archive.flags.get(id) == (old @archive).flags.get(id))
  }

  claim every subject: StationHour {
    @reading_of(subject) == (old self).reading_of(subject)
      or (subject.hour < limit and @has_forgotten(subject.hour))
  }

  // Nothing is forgotten while a worker still has to flag it.
  claim every id, bundle in (old @archive).bundles {
    (old @archive).flags.has(id) or @archive.bundles.get(id) == bundle
  }

  finished = @finished_before(limit)
  @first_open_hour = max(@first_open_hour, limit)
  @reject_list.forget_before(limit)
  @hours.retain((hour, _) => not finished.has(hour))
  @excluded.retain((hour, _) => not finished.has(hour))
  @backlog.forget(finished)
  @archive.forget(finished)
  prove every subject: StationHour {
    if finished.has(subject.hour) {
      @reading_of(subject) is none and not @backlog.has(subject)
    } else {
      @reading_of(subject) == (old self).reading_of(subject)
        and @backlog.has(subject) == (old @backlog).has(subject)
    }
  }

  prove every subject in @backlog.short {
    if (old self).lacks_neighbors(subject) { @lacks_neighbors(subject) }
  } by {
    same_hour_same_count(old self, self, subject)
  }

  prove if (old self).rechecks_exclusions() { @rechecks_exclusions() } by {
    keeps_rechecks(old self, self)
  }

  prove if (old self).leases_are_right() { @leases_are_right() } by {
    prove every id, _ in @archive.bundles { @archive.flags.has(id) == (old @archive).flags.has(id) }
  }
}

// The hours before `limit` that have no work for a worker.
fn Dispatcher.finished_before(self, limit: Hour) -> Set<Hour> {
  claim every hour in result { hour < limit }
  claim every id, bundle in @archive.bundles {
    @archive.flags.has(id) or not result.has(bundle.subject.hour)
  }

  claim every subject: StationHour {
    if @backlog.is_queued(subject) { not result.has(subject.hour) }
  }

  var finished = Set.of(@hours.keys().filter(hour => hour < limit))
  for at, subject in @backlog.queue {
    invariant every hour in finished { hour < limit }
    invariant every done in 0..at { not finished.has(@backlog.queue[done].hour) }

    finished.swap_remove(subject.hour)
  }

  spec unqueued = finished
  for id, bundle in @archive.bundles {
    invariant every hour in finished { unqueued.has(hour) }

    if not @archive.flags.has(id) { finished.swap_remove(bundle.subject.hour) }
  }

  finished
}

// Closes the hours before `limit` to reports for good, and drops all that's known of them, finished
// or not.
pub fn Dispatcher.drop_before(edit self, limit: Hour) {
  claim @first_open_hour == max(old @first_open_hour, limit)
  claim every subject: StationHour {
    @reject_list.covers(subject) == (subject.hour >= limit and (old @reject_list).covers(subject))
  }

  claim @archive.last_id == old @archive.last_id

  // **Nothing is left** of the earlier hours.
  claim every hour: Hour { hour >= limit or @has_forgotten(hour) }
  claim every subject: StationHour { subject.hour >= limit or not @backlog.has(subject) }
  claim every _, bundle in @archive.bundles { bundle.subject.hour >= limit }

  // **Later hours lose nothing,** not even their order in the queue.
  claim every subject: StationHour {
    subject.hour < limit
      or (@reading_of(subject) == (old self).reading_of(subject)
        and @backlog.is_queued(subject) == (old @backlog).is_queued(subject)
        and @backlog.short.has(subject) == (old @backlog).short.has(subject))
  }

  claim @backlog.queue == (old @backlog).queue.filter(subject => subject.hour >= limit)
  claim every id, bundle in (old @archive).bundles {
    bundle.subject.hour < limit
      or (@archive.bundles.get(id) == bundle
        and @archive.flags.get(id) == (old @archive).flags.get(id)
        and @leases.lent_at.get(id) == (old @leases).lent_at.get(id)
        and @leases.overdue.has(id) == (old @leases).overdue.has(id))
  }

  var with_bundles = Set<Hour>()
  for id, bundle in @archive.bundles {
    invariant identical(self, Dispatcher { ..old self, leases: @leases })
    invariant every hour in with_bundles { hour < limit }
    invariant every other, done in @archive.bundles {
      if done.subject.hour < limit and not _rest.has(other) {
        with_bundles.has(done.subject.hour) and not @leases.has(other)
      }
    }

    invariant every other: BundleId {
      (@archive.bundles.get(other) is some(found) and found.subject.hour < limit)
        or (@leases.lent_at.get(other) == (old @leases).lent_at.get(other)
          and @leases.overdue.has(other) == (old @leases).overdue.has(other))
    }

    if bundle.subject.hour >= limit { continue }
    with_bundles.add(bundle.subject.hour)
    @leases.end(id)
  }

  @first_open_hour = max(@first_open_hour, limit)
  @reject_list.forget_before(limit)
  @hours.retain((hour, _) => hour >= limit)
  @excluded.retain((hour, _) => hour >= limit)
  @backlog.drop_before(limit)
  @archive.forget(with_bundles)
  prove every subject in @backlog.short {
    if (old self).lacks_neighbors(subject) { @lacks_neighbors(subject) }
  } by {
    same_hour_same_count(old self, self, subject)
  }

  prove if (old self).rechecks_exclusions() { @rechecks_exclusions() } by {
    keeps_rechecks(old self, self)
  }

  prove if (old self).leases_are_right() { @leases_are_right() } by {
    prove every id, _ in @archive.bundles { @archive.flags.has(id) == (old @archive).flags.has(id) }
  }
}

// How many of the hours before `limit` would be kept by `forget_before`, once `rules` were set.
// Really setting them could queue more than a full server has room for.
pub fn Dispatcher.count_unfinished(self, limit: Hour, rules: Rules) -> Size {
  var finished = @finished_before(limit)
  if rules != @rules {
    for subject in @backlog.short {
      if finished.has(subject.hour) and @has_enough_neighbors(subject, rules) {
        finished.swap_remove(subject.hour)
      }
    }
  }

  @hours.count((hour, _) => hour < limit and not finished.has(hour))
}

pub fn Dispatcher.has_forgotten(self, hour: Hour) -> Bool {
  hour < @first_open_hour and not @hours.has(hour)
}

pub fn Dispatcher.has_forgotten_all_before(self, limit: Hour) -> Bool {
  limit <= @first_open_hour and @hours.all((hour, _) => hour >= limit)
}

// ## Queries

// The station-hour that a request names.
pub fn Dispatcher.subject_of(self, name: Name, hour: Hour) -> StationHour {
  if @has_forgotten(hour) { fail Refusal.forgotten }
  StationHour { station: @stations.id_of(name), hour }
}

// Whether a report, an exclusion or an inclusion has come in since the station-hour's published
// bundle was released.
pub fn Dispatcher.awaits_recheck(self, subject: StationHour) -> Bool {
  // **No settled result rests on an excluded reading.**
  claim if not result and @rechecks_exclusions() and @archive.published(subject) is some(id) {
    not @has_excluded_neighbor(@archive.bundles[id])
  }

  // Nor does it lack a reading that its radius reaches, unless that has been overlooked.
  claim if not result and @archive.published(subject) is some(id) {
    every station: StationId {
      if @lacks_reading(id, @archive.bundles[id], station) { @overlooks(id, station) }
    }
  }

  @backlog.is_queued(subject)
    or @backlog.short.has(subject)
    or @archive.history(subject).last() != @archive.published(subject)
}

pub data Status {
  short: Size,  // Station-hours that need more neighbors.
  ready: Size,  // Work that NEXT can hand out.
  lent: Size,   // Bundles that workers are checking.
}

pub fn Dispatcher.status(self) -> Status {
  Status {
    short: @backlog.short.size,
    ready: @backlog.queue.size + @leases.overdue.size,
    lent: @leases.lent_at.size,
  }
}

// ## Snapshots

pub type Row =
  | rules(Rules)
  | first_open_hour(Hour)
  | last_id(BundleId)
  | station(Station)
  | hour(hour: Hour, readings: Readings)
  | bundle(id: BundleId, bundle: Bundle)
  | flag(id: BundleId, flag: Flag)
  | short(StationHour)
  | queued(StationHour)
  | lent(id: BundleId, at: Moment)
  | overdue(BundleId)
  | span(station: StationId, span: Span)
  | excluded(hour: Hour, stations: Excluded)
  | former_name(station: StationId, name: Name)
  | past_name(station: StationId, past: PastName)
  | inherited(Inherited)

pub Row is Bytes

pub Dispatcher is state_machine.InRows {
  Row = Row

  fn each_row(self, save: fn(take Row)) {
    save(:rules(@rules))
    save(:first_open_hour(@first_open_hour))
    save(:last_id(@archive.last_id))
    save(:inherited(@archive.inherited))
    for station in @stations.all { save(:station(station)) }
    for hour, readings in @hours { save(:hour(hour, readings)) }
    for id, bundle in @archive.bundles { save(:bundle(id, bundle)) }
    for id, flag in @archive.flags { save(:flag(id, flag)) }
    for subject in @backlog.short { save(:short(subject)) }
    for subject in @backlog.queue { save(:queued(subject)) }
    for id, at in @leases.lent_at { save(:lent(id, at)) }
    for id in @leases.overdue.keys() { save(:overdue(id)) }
    for hour, excluded in @excluded { save(:excluded(hour, excluded)) }
    for station, listed in @reject_list.by_station {
      for span in listed.all { save(:span(station, span)) }
    }

    for name, station in @stations.former_names { save(:former_name(station, name)) }
    for station, names in @archive.past_names {
      for past in names { save(:past_name(station, past)) }
    }
  }

  fn restore(edit self, row: Row) {
    match row {
      :rules(rules) => @rules = rules
      :first_open_hour(hour) => @first_open_hour = hour
      :last_id(id) => {
        @archive.restore_last_id(id)

        // The next row replaces this, unless the snapshot is from a build that had no such row.
        @archive.restore_inherited(Inherited { last_bundle: id, radius: @rules.radius })
      }
      :inherited(inherited) => @archive.restore_inherited(inherited)
      :station(station) => @stations.add(station) catch _ { panic("it was accepted before") }
      :hour(hour, readings) => @hours[hour] = readings
      :bundle(id, bundle) => @archive.restore(id, bundle)
      :flag(id, flag) => @archive.set_flag(id, flag) catch _ { panic("it was accepted before") }
      :short(subject) => @backlog.hold(subject)
      :queued(subject) => @backlog.enqueue(subject)
      :lent(id, at) => @leases.lend(id, at)
      :overdue(id) => @leases.mark_overdue(id)
      :span(station, span) => @reject_list.add(station, span)
      :excluded(hour, excluded) => @excluded[hour] = excluded
      :former_name(station, name) => @stations.restore_former_name(station, name)
      :past_name(station, past) => @archive.restore_name(station, past)
    }
  }
}
