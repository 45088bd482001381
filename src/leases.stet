// The bundles that were released but have no flag yet. Each is lent to a worker for a while, and is
// offered again if that worker doesn't flag it in time.
import sorted { SortedSet }
import ./archive { BundleId }

pub type Leases {
  pub readonly lent_at: Map<BundleId, Moment> = Map(),
  pub readonly overdue: SortedSet<BundleId> = SortedSet(),
}

pub fn Leases.new() -> Leases { Leases {} }

pub fn Leases.lend(edit self, id: BundleId, now: Moment) {
  _ = @overdue.remove(id)
  @lent_at[id] = now
}

pub fn Leases.end(edit self, id: BundleId) {
  _ = @overdue.remove(id)
  @lent_at.swap_remove(id)
}

pub fn Leases.mark_overdue(edit self, id: BundleId) {
  @lent_at.swap_remove(id)
  _ = @overdue.add(id)
}

// A lease that seems to begin far in the future has run out too. Otherwise a clock that was set
// back would strand its bundle until that time came again.
pub fn Leases.expired(self, now: Moment, length: Duration) -> List<BundleId> {
  @lent_at.filter_map((id, start) => if now - start >= length or start - now >= length {
    id
  } else {
    none
  })
}
