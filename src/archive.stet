// The bundles that have been released, and the flags that workers gave them.
import bytes { Bytes }
import ./bundles { Bundle, StationHour }
import ./refusal { Refusal }
import ./stations { Name, StationId }
import ./units { Distance, Hour }

pub type BundleId = distinct Int  // They count from 1, in the order of release.

pub type Flag = good | suspect | bad
pub Flag is Bytes

// What bundles up to `last_bundle` call a station that was renamed after it. Unlike the former
// names in stations.stet, which reserve a name, these only serve to word old bundles.
pub data NameInBundles { name: Name, last_bundle: BundleId }
pub NameInBundles is Bytes

// The bundles up to `last_bundle` are from a build whose rechecks went by the radius of the day.
// They all count as released under `radius`, which is the one that their data last ran with.
pub data Inherited { last_bundle: BundleId, radius: Distance }
pub Inherited is Bytes

pub type Archive {
  pub readonly bundles: Map<BundleId, Bundle> = Map(),
  pub readonly flags: Map<BundleId, Flag> = Map(),
  pub readonly last_id: BundleId = 0,
  by_subject: Map<StationHour, List<BundleId>> = Map(),
  pub readonly inherited: Inherited = Inherited { last_bundle: 0, radius: 0 },
  widest: Map<Hour, Distance> = Map(),  // Of the radii that each hour's bundles have or count as.
  pub readonly names_in_bundles: Map<StationId, List<NameInBundles>> = Map(),  // Oldest first.
}
  claim every id, _ in @bundles { id <= @last_id }
  claim @inherited.last_bundle <= @last_id

  // A station-hour's list has all of its own bundles and no others, oldest first.
  claim every id, bundle in @bundles {
    @by_subject.get(bundle.subject) is some(ids) and ids.has(id)
  }
  claim every subject, ids in @by_subject {
    every id in ids {
      @bundles.get(id) is some(bundle) and bundle.subject == subject
    }
  }

  claim every _, ids in @by_subject { not ids.is_empty() and is_rising(ids) }

  claim every id, bundle in @bundles {
    @widest.get(bundle.subject.hour) is some(radius) and @inherited.radius_of(id, bundle) <= radius
  }

  // The names that are kept for a station are in order, and none is for a bundle that's still to
  // come.
  claim every _, names in @names_in_bundles {
    every j in 0..names.size {
      names[j].last_bundle <= @last_id
        and every i in 0..j { names[i].last_bundle < names[j].last_bundle }
    }
  }

  // **No stray passes.** A flag belongs to a bundle, and is never `good` if the reading strays.
  claim every id, flag in @flags {
    @bundles.get(id) is some(bundle) and not (flag is :good and bundle.strays())
  }

  // **Results are final.** Only loading a snapshot, and forgetting old hours, are exempt.
  claim every method except [restore, forget] { keeps_results(old self, self) }

pub spec fn keeps_results(before: Archive, after: Archive) -> Bool {
  (every id, bundle in before.bundles { after.bundles.get(id) == bundle })
    and (every id, flag in before.flags { after.flags.get(id) == flag })
}

spec fn is_rising(ids: [BundleId]) -> Bool {
  every j in 0..ids.size {
    every i in 0..j { ids[i] < ids[j] }
  }
}

// The radius that a bundle counts as released under.
pub fn Inherited.radius_of(self, id: BundleId, bundle: Bundle) -> Distance {
  if id <= @last_bundle { @radius } else { bundle.rules.radius }
}

pub fn Archive.new() -> Archive { Archive {} }

pub fn Archive.add(edit self, take bundle: Bundle) -> BundleId {
  claim @bundles.get(result) == old bundle and not (old @bundles).has(result)

  id = @last_id + 1
  @restore(id, bundle)
  id
}

pub fn Archive.restore(edit self, id: BundleId, take bundle: Bundle) {
  require not @bundles.has(id)
  require @by_subject.get(bundle.subject)?.last() is not some(newest) or newest < id

  edit widest = @widest.get_or_insert(bundle.subject.hour, 0)
  widest = max(widest, max(bundle.rules.radius, @inherited.radius_of(id, bundle)))
  @last_id = max(@last_id, id)
  @by_subject.get_or_insert(bundle.subject, []).push(id)
  @bundles[id] = bundle
}

// The newest bundles may have been forgotten, and their ids mustn't be used again.
pub fn Archive.restore_last_id(edit self, id: BundleId) { @last_id = max(@last_id, id) }

pub fn Archive.restore_inherited(edit self, inherited: Inherited) {
  require @bundles.is_empty() and inherited.last_bundle <= @last_id

  @inherited = inherited
}

pub fn Archive.forget(edit self, hours: Set<Hour>) {
  claim every id, bundle in old @bundles {
    hours.has(bundle.subject.hour)
      or (@bundles.get(id) == bundle and @flags.get(id) == (old @flags).get(id))
  }

  claim every id, bundle in @bundles { (old @bundles).get(id) == bundle }
  claim every id, _ in @flags { (old @flags).has(id) }
  claim every _, bundle in @bundles { not hours.has(bundle.subject.hour) }
  claim every subject: StationHour {
    hours.has(subject.hour) or @has_released(subject) == (old self).has_released(subject)
  }

  @bundles.retain((_, bundle) => not hours.has(bundle.subject.hour))
  @flags.retain((id, _) => @bundles.has(id))
  @by_subject.retain((subject, _) => not hours.has(subject.hour))
  @widest.retain((hour, _) => not hours.has(hour))
  @bundles.shrink_to_fit()
  @flags.shrink_to_fit()
  @by_subject.shrink_to_fit()
}

// Giving the same flag again does nothing, so a worker can safely retry.
pub fn Archive.set_flag(edit self, id: BundleId, flag: Flag) {
  claim succeeds
    == (old @bundles.get(id) is some(bundle)
      and (old @flags.get(id) else flag) == flag
      and not (flag is :good and bundle.strays()))
  claim if succeeds { @flags.get(id) == flag }

  bundle = @bundles.get(id) else fail Refusal.unknown_bundle
  if @flags.get(id) is some(earlier) and earlier != flag { fail Refusal.already_flagged }
  if flag is :good and bundle.strays() { fail Refusal.strays }
  @flags[id] = flag
}

// Has the bundles so far go on calling a station `name`, which it's giving up.
pub fn Archive.keep_name(edit self, station: StationId, name: Name) {
  claim identical(self, Archive { ..old self, names_in_bundles: @names_in_bundles })
  claim every id: BundleId {
    every other: StationId {
      spec earlier = (old self).name_kept(id, other)
      if other == station and id <= @last_id and earlier is none {
        @name_kept(id, other) == name
      } else {
        @name_kept(id, other) == earlier
      }
    }
  }

  // A name that came and went between two releases is in no bundle.
  if @names_in_bundles.get(station)?.last()?.last_bundle == @last_id { return }
  @restore_name(station, NameInBundles { name, last_bundle: @last_id })
}

pub fn Archive.restore_name(edit self, station: StationId, kept: NameInBundles) {
  require kept.last_bundle <= @last_id
  require @names_in_bundles.get(station)?.last() is not some(newest)
    or newest.last_bundle < kept.last_bundle

  @names_in_bundles.get_or_insert(station, []).push(kept)
}

// What a station was called when a bundle was released, if it has been renamed since.
pub fn Archive.name_at_release(self, id: BundleId, station: StationId) -> read Name? {
  claim result == @name_kept(id, station)

  names = try @names_in_bundles.get(station)
  names.get(names.partition_point(kept => kept.last_bundle < id))?.name
}

// The first name that the station gave up after that bundle was released.
pub spec fn Archive.name_kept(self, id: BundleId, station: StationId) -> Name? {
  names = try @names_in_bundles.get(station)
  names[try names.find_where(kept => id <= kept.last_bundle)].name
}

// The newest of a station-hour's bundles that has a flag.
pub fn Archive.published(self, subject: StationHour) -> BundleId? {
  // **Only its own result.** A station-hour is never published with another's reading or flag.
  claim if result is some(id) { @flags.has(id) and @bundles.get(id)?.subject == subject }

  // A flag is never left unpublished, unless a newer bundle has one too.
  claim every id, bundle in @bundles {
    if bundle.subject == subject and @flags.has(id) { result is some(newest) and id <= newest }
  }

  ids = @history(subject)
  ids[try ids.find_last_where(id => @flags.has(id))]
}

pub fn Archive.has_released(self, subject: StationHour) -> Bool {
  claim result == any _, bundle in @bundles { bundle.subject == subject }

  @by_subject.has(subject)
}

// Whether `station` is one of the neighbors in a station-hour's newest bundle.
pub fn Archive.has_used(self, subject: StationHour, station: StationId) -> Bool {
  claim every id, bundle in @bundles {
    if bundle.subject == subject and @is_newest(id, bundle) {
      result == any neighbor in bundle.neighbors { neighbor.station == station }
    }
  }

  claim if result { @has_released(subject) }

  newest = @by_subject.get(subject)?.last() else return false
  @bundles[newest].neighbors.any(neighbor => neighbor.station == station)
}

// The radius that a station-hour's newest bundle counts as released under.
pub fn Archive.newest_radius(self, subject: StationHour) -> Distance? {
  claim every id, bundle in @bundles {
    if bundle.subject == subject and @is_newest(id, bundle) {
      result == @inherited.radius_of(id, bundle)
    }
  }

  newest = try @by_subject.get(subject)?.last()
  @inherited.radius_of(newest, @bundles[newest])
}

// No bundle for that hour was released under a wider one.
pub fn Archive.widest_radius(self, hour: Hour) -> Distance {
  claim every id, bundle in @bundles {
    if bundle.subject.hour == hour { @inherited.radius_of(id, bundle) <= result }
  }

  @widest.get(hour) else 0
}

pub spec fn Archive.is_newest(self, id: BundleId, bundle: Bundle) -> Bool {
  every other_id, other in @bundles { other.subject != bundle.subject or other_id <= id }
}

// A station-hour's first bundle, and then each of its rechecks.
pub fn Archive.history(self, subject: StationHour) -> List<BundleId> {
  claim every id: BundleId { result.has(id) == (@bundles.get(id)?.subject == subject) }
  claim is_rising(result)

  @by_subject.get(subject) else []
}
