// Keeps track of the bundles that are on their way to workers, so that none is taken back too soon.

// A hand-out is under way until its lease is known to run from when the worker got the bundle.
pub unique type HandOut { pub readonly number: Int, pub readonly began: Moment }
  cleanup HandOuts.end(number)

pub type UnderWay { began_at: Map<Int, Moment> = Map(), last_number: Int = 0 }

pub shared port HandOuts = UnderWay { begin, end, has_slow_one }
default HandOuts = UnderWay {}

fn UnderWay.begin(edit self, now: Moment) -> HandOut {
  @last_number += 1
  @began_at[@last_number] = now
  HandOut { number: @last_number, began: now }
}

fn UnderWay.end(edit self, number: Int) { @began_at.swap_remove(number) }

// Whether a bundle that's still on its way to a worker could seem to be overdue.
fn UnderWay.has_slow_one(self, now: Moment, lease: Duration) -> Bool {
  @began_at.any((_, began) => (now - began).abs() >= lease)
}
