// The station-hours that need a bundle. Each is either short of neighbors, or in the queue for a
// worker, where it has just one place however many reports ask for it.
import ./bundles { StationHour }
import ./units { Hour }

pub type Backlog {
  pub readonly short: Set<StationHour> = Set(),
  pub readonly queue: Deque<StationHour> = Deque(),
  queued: Set<StationHour> = Set(),  // What's in `queue`, to look up quickly.

  // The most that each has had, since it keeps that much room.
  pub readonly most_short: Size = 0,
  pub readonly most_queued: Size = 0,
}
  claim every subject in @queued {
    any at in 0..@queue.size { @queue[at] == subject }
  }

  claim every at in 0..@queue.size { @queued.has(@queue[at]) }
  claim every j in 0..@queue.size {
    every i in 0..j { @queue[i] != @queue[j] }
  }

  claim every subject in @short { not @queued.has(subject) }

pub fn Backlog.new() -> Backlog { Backlog {} }

pub spec fn Backlog.has(self, subject: StationHour) -> Bool {
  @short.has(subject) or @is_queued(subject)
}

pub fn Backlog.is_queued(self, subject: StationHour) -> Bool { @queued.has(subject) }

pub fn Backlog.enqueue(edit self, subject: StationHour) {
  @short.swap_remove(subject)
  if @queued.add(subject) { @queue.push_back(subject) }
  @most_queued = max(@most_queued, @queue.size)
}

pub fn Backlog.hold(edit self, subject: StationHour) {
  require not @is_queued(subject)

  @short.add(subject)
  @most_short = max(@most_short, @short.size)
}

// Sends some that are queued back to wait for neighbors. It goes through the whole queue.
pub fn Backlog.withdraw(edit self, subjects: Set<StationHour>) {
  claim every subject: StationHour {
    @is_queued(subject) == ((old self).is_queued(subject) and not subjects.has(subject))
      and @short.has(subject) == ((old @short).has(subject) or subjects.has(subject))
  }

  if subjects.is_empty() { return }
  @queue.retain(subject => not subjects.has(subject))
  @queued.retain(subject => not subjects.has(subject))
  @short.add_all(subjects)
  @most_short = max(@most_short, @short.size)
  prove every subject in @queued { @queue.has(subject) } by { prove (old @queue).has(subject) }

  prove every at in 0..@queue.size { @queued.has(@queue[at]) } by {
    prove (old @queue).has(@queue[at]) and not subjects.has(@queue[at])
    prove (old @queued).has(@queue[at])
  }

  spec before = (old @queue).into_list()
  prove before.all_distinct(subject => subject)
  prove @queue.into_list().all_distinct(subject => subject)
}

pub fn Backlog.dequeue(edit self) -> StationHour? {
  spec before = @queue
  subject = try @queue.pop_front()
  prove every at in 1..before.size { @queue[at - 1] == before[at] }
  @queued.swap_remove(subject)
  subject
}

// Gives up on the readings of those hours that are still short of neighbors.
pub fn Backlog.forget(edit self, hours: Set<Hour>) {
  @short.retain(subject => not hours.has(subject.hour))
}

// Gives up on all that's before `limit`, even if it's queued.
pub fn Backlog.drop_before(edit self, limit: Hour) {
  claim @queue == (old @queue).filter(subject => subject.hour >= limit)
  claim every subject: StationHour {
    @is_queued(subject) == (subject.hour >= limit and (old self).is_queued(subject))
      and @short.has(subject) == (subject.hour >= limit and (old @short).has(subject))
  }

  @short.retain(subject => subject.hour >= limit)
  @queue.retain(subject => subject.hour >= limit)
  @queued.retain(subject => subject.hour >= limit)
  prove every subject in @queued { @queue.has(subject) } by { prove (old @queue).has(subject) }

  prove every at in 0..@queue.size { @queued.has(@queue[at]) } by {
    prove (old @queue).has(@queue[at]) and @queue[at].hour >= limit
    prove (old @queued).has(@queue[at])
  }

  spec before = (old @queue).into_list()
  prove before.all_distinct(subject => subject)
  prove @queue.into_list().all_distinct(subject => subject)
}
