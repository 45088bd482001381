// All that the server knows, and the rules for changing it. Nothing here waits or reads a clock.
// This file has the state and the claims that cover every command. The larger commands are in its
// parts, and dispatcher/terms.stet defines the terms of all the claims.
part dispatcher/reports, dispatcher/exclusions, dispatcher/scheduling, dispatcher/lending
part dispatcher/forgetting, dispatcher/snapshots, dispatcher/terms, proofs/dispatcher

import bytes { Bytes }
import server/state_machine
import ./archive { Archive, BundleId, Flag, Inherited, NameInBundles }
import ./backlog { Backlog }
import ./bundles { Bundle, Rules, StationHour }
import ./leases { Leases }
import ./neighbors { Excluded, Neighbor, Readings }
import ./places
import ./refusal { Refusal }
import ./reject_list { RejectList }
import ./spans { Span }
import ./stations { Name, Station, StationId, Stations }
import ./units { Distance, Hour, Reading }

pub type Dispatcher {
  pub readonly rules: Rules,
  pub readonly stations: Stations = Stations(),
  pub readonly archive: Archive = Archive(),
  pub readonly first_open_hour: Hour = 0,  // Earlier hours take no more reports.
  pub readonly hours: Map<Hour, Readings> = Map(),
  pub readonly backlog: Backlog = Backlog(),
  pub readonly leases: Leases = Leases(),
  pub readonly reject_list: RejectList = RejectList(),  // It has just the hours that are open.

  // The readings that are excluded, even in hours that are closed. An hour that has had one keeps
  // its entry until it's forgotten.
  excluded: Map<Hour, Excluded> = Map(),
}
  // **Results are final.** No client's command changes or removes a bundle or its flag.
  claim every method except [restore, forget_before, drop_before] {
    archive.keeps_results(old @archive, @archive)
  }

  // Whichever command releases a bundle, it's made from the reports.
  claim every method except [restore] {
    every id, bundle in @archive.bundles {
      (old @archive).bundles.has(id) or @matches_reports(bundle)
    }
  }

  // Only the operator changes the rules, only a report changes a reading, and no station moves.
  claim every method except [restore, set_rules] { @rules == old @rules }
  claim every method except [restore, report, forget_before, drop_before] {
    identical(@hours, old @hours)
  }
  claim every method { stations.stay_put(old @stations.all, @stations.all) }
  claim every method except [rename] { (old @stations).all.is_prefix_of(@stations.all) }

  // **No name ever stands for two stations.**
  claim every method { stations.keeps_owners(old @stations, @stations) }

  // **A bundle keeps the names that it was released with,** which were the stations' names then.
  claim every method except [restore] {
    every id, _ in @archive.bundles {
      every station: StationId {
        if station < (old @stations).all.size {
          @name_in(id, station)
            == if (old @archive).bundles.has(id) {
              (old self).name_in(id, station)
            } else {
              @stations.all[station].name
            }
        }
      }
    }
  }

  // Only the operator closes an hour to reports.
  claim every method except [restore, forget_before, drop_before] {
    @first_open_hour == old @first_open_hour
  }

  // **No recheck is dropped,** and nor is a first check, unless the operator asks for that.
  claim every method except [restore, drop_before] { keeps_queued_work(old self, self) }
  claim every method except [restore] { keeps_short_work(old self, self) }

  // **No reading is stranded.** `schedule` is exempt because it runs partway through a report.
  claim every method except [restore, schedule] {
    if (old self).strands_nothing() { @strands_nothing() }
  }

  // Only the operator changes the reject list.
  claim every method except [restore, exclude, include, forget_before, drop_before] {
    identical(@reject_list, old @reject_list)
  }

  // **The reject list is obeyed.** The two helpers run once it has changed, to catch up with it.
  claim every method except [restore, exclude_reading, include_reading] {
    if (old self).follows_reject_list() { @follows_reject_list() }
  }

  // An hour only counts as having had an excluded reading if the operator listed a station for it.
  claim every method except [restore, exclude, exclude_reading] {
    every hour, _ in @excluded {
      (old @excluded).has(hour)
        or any station: StationId { @reject_list.covers(StationHour { station, hour }) }
    }
  }

  // In a closed hour, a reading stays excluded or included for as long as it's kept.
  claim every method except [restore, exclude_reading, include_reading] {
    every subject: StationHour {
      if subject.hour < @first_open_hour and @reading_of(subject) is not none {
        @is_excluded(subject) == (old self).is_excluded(subject)
      }
    }
  }

  // **An excluded reading is nobody's neighbor** in a new bundle, and an old one gets a recheck.
  claim every method except [restore] {
    every id, bundle in @archive.bundles {
      (old @archive).bundles.has(id) or not @has_excluded_neighbor(bundle)
    }
  }

  claim every method except [restore] {
    if (old self).accounts_for_bundles() { @accounts_for_bundles() }
  }

  // A new bundle goes by its own radius, and nothing changes what an old one counts as.
  claim every method except [restore] { @archive.inherited == old @archive.inherited }

  // **No late reading is overlooked,** whatever the rules have become. Saved data may have some
  // that an earlier build overlooked, but no command adds to those.
  claim every method except [restore] {
    if (old self).strands_nothing() and (old self).accounts_for_bundles() {
      overlooks_no_more(old self, self)
    }
  }

  // **No bundle is abandoned.** `release` is exempt because `hand_out` lends its bundle next.
  claim every method except [restore, release] {
    if (old self).leases_are_right() { @leases_are_right() }
  }

  // **Only workers give flags.**
  claim every method except [restore, set_flag] {
    every id, _ in @archive.flags { (old @archive).flags.has(id) }
  }

pub fn Dispatcher.new(rules: Rules) -> Dispatcher {
  claim result.leases_are_right() and result.strands_nothing()
  claim result.follows_reject_list() and result.accounts_for_bundles()

  Dispatcher { rules }
}

// ## Rules and stations

// The rules apply to every bundle that's released from now on.
pub fn Dispatcher.set_rules(edit self, rules: Rules) {
  claim @rules == rules

  @rules = rules
  waiting = @backlog.short.keys()
  for at, subject in waiting {
    invariant identical(self, Dispatcher { ..old self, rules, backlog: @backlog })
    invariant every other: StationHour { @backlog.has(other) == (old @backlog).has(other) }
    invariant every other in @backlog.short { (old @backlog).short.has(other) }
    invariant every done in waiting[..at] {
      if @backlog.short.has(done) { @lacks_neighbors(done) }
    }

    if @has_enough_neighbors(subject, @rules) { @backlog.enqueue(subject) }
  }
}

pub fn Dispatcher.add_station(edit self, station: Station) {
  @stations.add(station)
  prove every subject in @backlog.short {
    if (old self).strands_nothing() { @lacks_neighbors(subject) }
  } by {
    new_station_helps_nobody(old self, self, subject)
  }
}

// All else knows a station by its id. Only the bundles that are already released keep the old name.
pub fn Dispatcher.rename(edit self, from: Name, to: Name) {
  // **A rename makes no work and takes none away.** The queue and the leases are as they were.
  claim identical(self, Dispatcher { ..old self, stations: @stations, archive: @archive })
  claim identical(@archive.bundles, old @archive.bundles) and @archive.flags == old @archive.flags
  claim every subject: StationHour {
    @lacks_neighbors(subject) == (old self).lacks_neighbors(subject)
  }

  claim succeeds == (old @stations).accepts_rename(from, to)
  claim if succeeds { @stations.has_renamed(from, to) }
  claim if fails or (old @stations).has_renamed(from, to) { identical(self, old self) }
  claim every id, station in old @stations.all {
    station.name == from or @stations.all[id] == station
  }

  if @stations.rename(from, to) is some(station) { @archive.keep_name(station, from) }
}

// ## Queries

// The station-hour that a request names.
pub fn Dispatcher.subject_of(self, name: Name, hour: Hour) -> StationHour {
  if @has_forgotten(hour) { fail Refusal.forgotten }
  StationHour { station: @stations.id_of(name), hour }
}

// Whether a report, an exclusion or an inclusion has come in since the station-hour's published
// bundle was released.
pub fn Dispatcher.awaits_recheck(self, subject: StationHour) -> Bool {
  // **No settled result rests on an excluded reading.**
  claim if not result and @rechecks_exclusions() and @archive.published(subject) is some(id) {
    not @has_excluded_neighbor(@archive.bundles[id])
  }

  // Nor does it lack a reading that its radius reaches, unless that has been overlooked.
  claim if not result and @archive.published(subject) is some(id) {
    every station: StationId {
      if @lacks_reading(id, @archive.bundles[id], station) { @overlooks(id, station) }
    }
  }

  @backlog.is_queued(subject)
    or @backlog.short.has(subject)
    or @archive.history(subject).last() != @archive.published(subject)
}

pub data Status {
  short: Size,  // Station-hours that need more neighbors.
  ready: Size,  // Work that NEXT can hand out.
  lent: Size,   // Bundles that workers are checking.
}

pub fn Dispatcher.status(self) -> Status {
  Status {
    short: @backlog.short.size,
    ready: @backlog.queue.size + @leases.overdue.size,
    lent: @leases.lent_at.size,
  }
}
