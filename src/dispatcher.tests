// Compares the Dispatcher with a plain model, which is written from the spec and shares no code
// with it. The stations stand in a row, each about 1,112 m north of the one before.
import ./places { Degrees, Latitude, Place }

type Post = Int where 0 <= it < 5    // A station's position in the row, which is also its id.
type Reach = Int where 1 <= it <= 3  // How many posts the radius spans.
type Needed = Int where 1 <= it <= 3
type Level = Int where 0 <= it <= 2  // A reading.
type Slot = Int where 0 <= it <= 1   // An hour.

type Step =
  | report(Post, Slot, Level)
  | report_everywhere(Slot, Level)
  | hand_out
  | flag(u8)
  | let_leases_run_out
  | configure(Reach, Needed)
  | reload

type Key = (Int, Int)  // A post and a slot.
data Released { key: Key, reading: Int, neighbors: List<(Int, Int)> }

type Model {
  reach: Int = 2,
  needed: Int = 2,
  readings: Map<Key, Int> = Map(),
  has_news: Set<Key> = Set(),
  released: List<Released> = [],  // Bundle 1 is first.
  flagged: Set<Int> = Set(),
  overdue: List<Int> = [],
}

// Each neighbor's post and reading.
fn Model.neighbors(self, key: Key) -> List<(Int, Int)> {
  var found = List<(Int, Int)>()
  for post in 0..5 {
    if 1 <= (post - key.0).abs() <= @reach and @readings.get((post, key.1)) is some(reading) {
      found.push((post, reading))
    }
  }

  found
}

fn Model.is_ready(self, key: Key) -> Bool { @has_news.has(key) and @neighbors(key).size >= @needed }

fn rules_for(reach: Reach, needed: Needed) -> Rules {
  Rules { radius: units.Distance(1_200 * reach), min_neighbors: needed, tolerance: 1 }
}

fn summary(bundle: Bundle) -> Released {
  Released {
    key: (Int(bundle.subject.station), Int(bundle.subject.hour)),
    reading: bundle.reading.to_int(:down),
    neighbors: bundle.neighbors.map(other => (Int(other.station), other.reading.to_int(:down))),
  }
}

fn subject_at(key: Key) -> StationHour {
  StationHour { station: StationId(key.0), hour: Hour(key.1) }
}

fn report_in_both(edit real: Dispatcher, edit model: Model, key: Key, level: Level) {
  real.report(subject_at(key), Reading(level))
  if model.readings.get(key) == level { return }
  model.readings[key] = level
  model.has_news.add(key)
  for (post, _) in model.neighbors(key) { model.has_news.add((post, key.1)) }
}

// Returns whether there was a bundle. The model accepts any station-hour that's ready.
fn hand_out_in_both(edit real: Dispatcher, edit model: Model) -> Bool {
  id = real.hand_out(Moment.epoch()) else {
    expect model.overdue.is_empty() and not model.has_news.any(key => model.is_ready(key))
    return false
  }

  if not model.overdue.is_empty() {
    expect Int(id) == model.overdue.remove(0)
    return true
  }

  key = summary(real.archive.bundles[id]).key
  expect model.is_ready(key) and Int(id) == model.released.size + 1
  model.released.push(Released {
    key,
    reading: model.readings[key],
    neighbors: model.neighbors(key),
  })

  model.has_news.swap_remove(key)
  true
}

fn reloaded(saved: Dispatcher) -> Dispatcher {
  var loaded = Dispatcher(rules_for(1, 1))
  saved.each_row(row => loaded.restore(bytes.try_decode<Row>(bytes.encode(row)) else panic("lost")))
  loaded
}

fn step_both(edit real: Dispatcher, edit model: Model, step: Step) {
  match step {
    :report(post, slot, level) => report_in_both(edit real, edit model, (post, slot), level)
    :report_everywhere(slot, level) => for post in 0..5 {
      report_in_both(edit real, edit model, (post, slot), level)
    }
    :hand_out => _ = hand_out_in_both(edit real, edit model)
    :flag(pick) => if not model.released.is_empty() {
      id = pick % model.released.size + 1
      real.set_flag(BundleId(id), :suspect)
      model.flagged.add(id)
      model.overdue.retain(other => other != id)
    }
    :let_leases_run_out => {
      real.expire_leases(Moment.epoch() + 1m, 1m)
      ids = List.filled_by(model.released.size, at => at + 1)
      model.overdue = ids.filter(id => not model.flagged.has(id))
    }
    :configure(reach, needed) => {
      real.set_rules(rules_for(reach, needed))
      model.reach = reach
      model.needed = needed
    }
    :reload => real = reloaded(real)
  }
}

fn expect_same_results(real: Dispatcher, model: Model) {
  expect real.archive.bundles.map((_, bundle) => summary(bundle)) == model.released
  for key, _ in model.readings {
    var newest = 0, newest_flagged = 0
    for at, bundle in model.released {
      if bundle.key == key { newest = at + 1 }
      if bundle.key == key and model.flagged.has(at + 1) { newest_flagged = at + 1 }
    }

    expect Int(real.archive.published(subject_at(key)) else 0) == newest_flagged
    expect real.awaits_recheck(subject_at(key))
      == (model.has_news.has(key) or newest > newest_flagged)
  }
}

test "the dispatcher agrees with a plain model, and leaves no work behind" (steps: List<Step>) {
  var real = Dispatcher(rules_for(2, 2)), model = Model {}
  for post in 0..5 {
    place = Place { latitude: Latitude(Degrees.units(10_000 * post)), longitude: 0 }
    real.add_station(Station { name: stations.Name("post-{post}"), place })
  }

  for step in steps {
    step_both(edit real, edit model, step)
    expect_same_results(real, model)
  }

  while hand_out_in_both(edit real, edit model) {}
  expect_same_results(real, model)
  expect real.status() == Status {
    short: model.has_news.size,
    ready: 0,
    lent: Size(model.released.size - model.flagged.size),
  }
}
