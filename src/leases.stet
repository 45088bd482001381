// The bundles that were released but have no flag yet. Each is lent to a worker for a while, and is
// offered again if that worker doesn't flag it in time.
import sorted { SortedMap }
import ./archive { BundleId }

pub type Leases {
  pub readonly lent_at: Map<BundleId, Moment> = Map(),
  // Claims can't see into a SortedSet.
  pub readonly overdue: SortedMap<BundleId, ()> = SortedMap(),
}
  claim @overdue.is_valid()
  claim every id, _ in @lent_at { not @overdue.has(id) }

pub fn Leases.new() -> Leases { Leases {} }

pub spec fn Leases.has(self, id: BundleId) -> Bool { @lent_at.has(id) or @overdue.has(id) }

pub fn Leases.lend(edit self, id: BundleId, now: Moment) {
  _ = @overdue.remove(id)
  @lent_at[id] = now
}

pub fn Leases.end(edit self, id: BundleId) {
  _ = @overdue.remove(id)
  @lent_at.swap_remove(id)
}

pub fn Leases.mark_overdue(edit self, id: BundleId) {
  @lent_at.swap_remove(id)
  _ = @overdue.put(id, ())
}

// A lease that seems to begin far in the future has run out too. Otherwise a clock that was set
// back would strand its bundle until that time came again.
pub fn Leases.expired(self, now: Moment, length: Duration) -> List<BundleId> {
  claim every id in result { @lent_at.has(id) }
  claim every id, start in @lent_at {
    if now - start >= length { result.has(id) }
  }

  @lent_at.filter_map((id, start) => if now - start >= length or start - now >= length {
    id
  } else {
    none
  })
}
