// The bundles that have been released.
import ./bundles { Bundle, StationHour }

pub type BundleId = distinct Int  // They count from 1, in the order of release.

pub type Archive {
  pub readonly bundles: Map<BundleId, Bundle> = Map(),
  pub readonly last_id: BundleId = 0,
  by_subject: Map<StationHour, List<BundleId>> = Map(),
}
  claim every id, _ in @bundles { id <= @last_id }
  claim every method except [restore] { keeps_results(old self, self) }

pub spec fn keeps_results(before: Archive, after: Archive) -> Bool {
  every id, bundle in before.bundles { after.bundles.get(id) == bundle }
}

pub fn Archive.new() -> Archive { Archive {} }

pub fn Archive.add(edit self, take bundle: Bundle) -> BundleId {
  claim @bundles.get(result) == old bundle and not (old @bundles).has(result)

  id = @last_id + 1
  @restore(id, bundle)
  id
}

pub fn Archive.restore(edit self, id: BundleId, take bundle: Bundle) {
  @last_id = max(@last_id, id)
  @by_subject.get_or_insert(bundle.subject, []).push(id)
  @bundles[id] = bundle
}

// A station-hour's first bundle, and then each of its rechecks.
pub fn Archive.history(self, subject: StationHour) -> List<BundleId> {
  @by_subject.get(subject) else []
}
