// Compares the Dispatcher with a plain model, which is written from the spec and NOTES.md and
// shares no code with it. The stations stand in a row, each 1,112 m north of the one before.
import ./places { Degrees, Latitude, Place }
import ./replies

type Post = Int where 0 <= it < 5    // A station's position in the row, which is also its id.
type Reach = Int where 1 <= it <= 3  // How many posts the radius spans.
type Needed = Int where 1 <= it <= 3
type Level = Int where 0 <= it <= 2  // A reading or a tolerance.
type Label = Int where 0 <= it < 8   // A name. Each station begins with that of its post.

// Hours count from the first that's open, so that forgetting doesn't end a run's reports.
type Slot = Int where 0 <= it <= 1
type Shift = Int where -1 <= it <= 2

const lease_ticks = 2  // A tick is a second.

type Step =
  | report(Post, Slot, Level)
  | report_everywhere(Slot, Level)
  | report_too_late(Post, Level)
  | exclude(Post, first: Shift, last: Shift?)
  | include(Post, first: Shift, last: Shift?)
  | rename(Post, to: Label)
  | rename_any(from: Label, to: Label)  // Most of these are refused.
  | register_again(Post, Label)
  | hand_out
  | hand_out_all
  | flag(pick: u8, Flag)
  | flag_all(Flag)
  | renew_lease(pick: u8)
  | tick
  | let_leases_run_out
  | configure(Reach, Needed, tolerance: Level)
  | forget_before(Shift)
  | drop_before(Shift, Reach, Needed)  // A start that drops, and has these rules.
  | reload
  | inherit  // Loads the snapshot that an earlier build would have saved.

type Key = (Int, Int)                                             // A post and an hour.
data Order { post: Int, first: Int, last: Int?, excludes: Bool }  // An EXCLUDE or an INCLUDE.

data Released {
  key: Key,
  reading: Int,
  neighbors: List<(Int, Int)>,
  reach: Int,
  tolerance: Int,
  names: List<Text>,  // Its own, and then its neighbors'.
}

type Model {
  reach: Int = 2,
  needed: Int = 2,
  tolerance: Int = 1,
  first_open_hour: Int = 1,
  now: Int = 0,
  names: List<List<Int>> = [[0], [1], [2], [3], [4]],  // All that each post has had, oldest first.
  readings: Map<Key, Int> = Map(),
  orders: List<Order> = [],
  hours_with_exclusions: Set<Int> = Set(),  // Those that have ever had an excluded reading.
  has_news: Set<Key> = Set(),
  line: List<Key> = [],  // Those with news that are waiting for a worker, oldest first.
  last_id: Int = 0,
  last_inherited: Int = 0,
  released: Map<Int, Released> = Map(),
  flags: Map<Int, Flag> = Map(),
  lent_at: Map<Int, Int> = Map(),
}

fn Order.covers(self, key: Key) -> Bool { key.0 == @post and @first <= key.1 <= (@last else key.1) }

fn name_for(label: Int) -> Name { Name("name-{label}") }

fn Model.label_of(self, post: Int) -> Int { @names[post].last() else panic("each has a name") }

fn Model.now_called(self, label: Int) -> Int? {
  [0, 1, 2, 3, 4].find_where(post => @label_of(post) == label)
}

fn Model.rename(edit self, from: Int, to: Int) -> Refusal? {
  if @now_called(to) is some(holder) and @names[holder].has(from) { return none }
  post = @now_called(from) else return :unknown_station
  if [0, 1, 2, 3, 4].any(other => other != post and @names[other].has(to)) { return :name_taken }
  @names[post].push(to)
  none
}

// The latest order that covers it decides.
fn Model.is_excluded(self, key: Key) -> Bool {
  @orders.last_where(order => order.covers(key))?.excludes else false
}

// The others in range that have reported, excluded or not.
fn Model.near(self, key: Key) -> List<Key> {
  [0, 1, 2, 3, 4].map(post => (post, key.1)).filter(other => {
    1 <= (other.0 - key.0).abs() <= @reach and @readings.has(other)
  })
}

// Each neighbor's post and reading.
fn Model.neighbors(self, key: Key) -> List<(Int, Int)> {
  @near(key).filter(other => not @is_excluded(other)).map(other => (other.0, @readings[other]))
}

fn Model.has_enough(self, key: Key) -> Bool { @neighbors(key).size >= @needed }

fn Model.history(self, key: Key) -> List<Int> {
  @released.keys().sorted().filter(id => @released[id].key == key)
}

fn Model.unflagged(self) -> List<Int> { @released.keys().sorted().filter(id => not @flags.has(id)) }

fn Model.overdue(self) -> List<Int> { @unflagged().filter(id => not @lent_at.has(id)) }

// Neighbors that are one, two and three posts away weigh 6, 3 and 2.
fn Released.strays(self) -> Bool {
  total = @neighbors.sum(((post, _)) => 6 / (post - @key.0).abs())
  weighted = @neighbors.sum(((post, reading)) => 6 / (post - @key.0).abs() * reading)
  (@reading * total - weighted).abs() > @tolerance * total
}

// Those whose newest bundle has this one as a neighbor.
fn Model.users_of(self, key: Key) -> List<Key> {
  [0, 1, 2, 3, 4].map(post => (post, key.1)).filter(user => {
    @history(user).last() is some(id) and @released[id].neighbors.any(((post, _)) => post == key.0)
  })
}

// Those that a late reading gives news: today's neighbors, and then any others whose newest bundle
// used it or was released under a radius that reaches it.
fn Model.reached_by(self, key: Key) -> List<Key> {
  @near(key) + [0, 1, 2, 3, 4].map(post => (post, key.1)).filter(other => {
    @users_of(key).has(other)
      or (@history(other).last() is some(id)
        and 1 <= (other.0 - key.0).abs() <= @released[id].reach)
  })
}

fn Model.report(edit self, key: Key, level: Level) {
  if @readings.get(key) == level { return }
  @readings[key] = level
  if @is_excluded(key) {
    @hours_with_exclusions.add(key.1)
    @give_news(key)
  } else {
    for affected in [key] + @reached_by(key) { @give_news(affected) }
  }
}

fn Model.give_news(edit self, key: Key) {
  @has_news.add(key)
  is_taken_as_ready = not @history(key).is_empty() and not @hours_with_exclusions.has(key.1)
  if @has_enough(key) or is_taken_as_ready { @line.push_unique(key) }
}

fn Model.carry_out(edit self, order: Order) {
  changed =
    @readings.keys().filter(key => order.covers(key) and @is_excluded(key) != order.excludes)
  @orders.push(order)
  @hours_with_exclusions.extend(changed.map(key => key.1))
  affected = changed
    .sorted_by(key => key.1)
    .flat_map(key => if order.excludes { @users_of(key) } else { @reached_by(key) })
  for key in affected { @give_news(key) }
  if order.excludes {
    weakened = affected + changed.flat_map(key => @near(key))
    @line = @line.filter(key => @has_enough(key) or not weakened.has(key))
  }
}

fn Model.release(edit self) -> Int? {
  while @line.first() is some(first) and not @has_enough(first) { @line.remove(0) }
  if @line.is_empty() { return none }
  key = @line.remove(0)
  @has_news.swap_remove(key)
  @last_id += 1
  @released[@last_id] = Released {
    key,
    reading: @readings[key],
    neighbors: @neighbors(key),
    reach: @reach,
    tolerance: @tolerance,
    names: ([key] + @neighbors(key)).map(((post, _)) => Text(name_for(@label_of(post)))),
  }

  @last_id
}

fn Model.hand_out(edit self) -> Int? {
  id = try (@overdue().first() else @release())
  @lent_at[id] = @now
  id
}

fn Model.set_flag(edit self, id: Int, flag: Flag) -> Refusal? {
  bundle = @released.get(id) else return :unknown_bundle
  if (@flags.get(id) else flag) != flag { return :already_flagged }
  if flag == :good and bundle.strays() { return :strays }
  @flags[id] = flag
  @lent_at.swap_remove(id)
  none
}

fn Model.forget_before(edit self, limit: Int) {
  @first_open_hour = max(@first_open_hour, limit)
  busy = @line.map(key => key.1) + @unflagged().map(id => @released[id].key.1)
  @readings.retain((key, _) => key.1 >= limit or busy.has(key.1))
  @has_news.retain(key => @readings.has(key))
  @released.retain((_, bundle) => @readings.has(bundle.key))
  @flags.retain((id, _) => @released.has(id))
}

fn Model.drop_before(edit self, limit: Int) {
  @line.retain(key => key.1 >= limit)
  @released.retain((_, bundle) => bundle.key.1 >= limit)
  @lent_at.retain((id, _) => @released.has(id))
  @forget_before(limit)
}

// ## Taking a step in both

fn rules_for(reach: Reach, needed: Needed, tolerance: Level) -> Rules {
  Rules {
    radius: units.Distance(1_200 * reach),
    min_neighbors: needed,
    tolerance: bundles.Tolerance(tolerance),
  }
}

fn subject_at(key: Key) -> StationHour {
  StationHour { station: StationId(key.0), hour: Hour(key.1) }
}

fn key_of(subject: StationHour) -> Key { (Int(subject.station), Int(subject.hour)) }

fn station_at(post: Int, label: Int) -> Station {
  place = Place { latitude: Latitude(Degrees.units(10_000 * post)), longitude: 0 }
  Station { name: name_for(label), place }
}

fn refusal_of_rename(edit real: Dispatcher, from: Int, to: Int) -> Refusal? {
  real.rename(name_for(from), name_for(to)) catch reason { return reason }
  none
}

fn rename_in_both(edit real: Dispatcher, edit model: Model, from: Int, to: Int) {
  expect refusal_of_rename(edit real, from, to) == model.rename(from, to)
}

// A name that was never used would add a station, which the model has no post for.
fn register_again(edit real: Dispatcher, model: Model, post: Post, label: Label) {
  if model.label_of(post) == label {
    real.add_station(station_at(post, label))
  } else if model.names.any(labels => labels.has(label)) {
    expect real.add_station(station_at(post, label)) fails :name_taken
  }
}

fn report_in_both(edit real: Dispatcher, edit model: Model, post: Post, slot: Slot, level: Level) {
  key = (Int(post), model.first_open_hour + slot)
  real.report(subject_at(key), Reading(level))
  model.report(key, level)
}

fn order_both(
  edit real: Dispatcher,
  edit model: Model,
  post: Post,
  from: Shift,
  to: Shift?,
  excludes: Bool,
) {
  first = model.first_open_hour + min(from, to else from)
  last = to.map(shift => model.first_open_hour + max(from, shift))
  station = StationId(post)
  span = Span { first: Hour(first), last: last.map(hour => Hour(hour)) else spans.no_end }
  (if excludes { real.exclude(station, span) } else { real.include(station, span) }) catch reason {
    expect reason == :forgotten and first < model.first_open_hour
    return
  }

  expect first >= model.first_open_hour
  model.carry_out(Order { post, first, last, excludes })
}

// Returns whether there was a bundle.
fn hand_out_in_both(edit real: Dispatcher, edit model: Model) -> Bool {
  id = real.hand_out(Moment.from_seconds(model.now)).map(given => Int(given))
  expect id == model.hand_out()
  id is not none
}

fn refusal_of_flag(edit real: Dispatcher, id: Int, flag: Flag) -> Refusal? {
  real.set_flag(BundleId(id), flag) catch reason { return reason }
  none
}

fn flag_in_both(edit real: Dispatcher, edit model: Model, id: Int, flag: Flag) {
  expect refusal_of_flag(edit real, id, flag) == model.set_flag(id, flag)
}

fn renew_in_both(edit real: Dispatcher, edit model: Model, id: Int) {
  real.renew_lease(BundleId(id), Moment.from_seconds(model.now))
  if model.lent_at.has(id) { model.lent_at[id] = model.now }
}

fn wait_in_both(edit real: Dispatcher, edit model: Model, ticks: Int) {
  model.now += ticks
  model.lent_at.retain((_, start) => model.now < start + lease_ticks)
  real.expire_leases(Moment.from_seconds(model.now), Duration.from_seconds(lease_ticks))
}

// All that the new rules free become ready at the same moment, so only among them is any order
// right.
fn configure_both(
  edit real: Dispatcher,
  edit model: Model,
  reach: Reach,
  needed: Needed,
  tolerance: Level,
) {
  real.set_rules(rules_for(reach, needed, tolerance))
  model.reach = reach
  model.needed = needed
  model.tolerance = tolerance
  freed = model.has_news.keys().filter(key => model.has_enough(key) and not model.line.has(key))
  real_line = real.backlog.queue.map(subject => key_of(subject))
  model.line.append(freed.sorted_by(key => real_line.find(key) else real_line.size))
}

fn forget_in_both(edit real: Dispatcher, edit model: Model, limit: Int) {
  // The engine skips the command if this is true.
  expect real.has_forgotten_all_before(Hour(limit))
    == (limit <= model.first_open_hour and model.readings.all((key, _) => key.1 >= limit))
  real.forget_before(Hour(limit))
  model.forget_before(limit)
}

// The count is of what the same start would have kept, if it had only forgotten.
fn drop_in_both(
  edit real: Dispatcher,
  edit model: Model,
  limit: Int,
  reach: Reach,
  needed: Needed,
) {
  var unused = copy real, without_dropping = copy model
  configure_both(edit unused, edit without_dropping, reach, needed, 1)
  without_dropping.forget_before(limit)
  kept = Set.of(without_dropping.readings.keys().map(key => key.1))
  expect real.count_unfinished(Hour(limit), rules_for(reach, needed, 1))
    == kept.count(hour => hour < limit)

  real.drop_before(Hour(limit))
  model.drop_before(limit)
  expect real.has_forgotten_all_before(Hour(limit))
}

fn reloaded(saved: Dispatcher, keep: fn(Row) -> Bool) -> Dispatcher {
  var loaded = Dispatcher(rules_for(1, 1, 0))
  saved.each_row(row => if keep(row) {
    loaded.restore(bytes.try_decode<Row>(bytes.encode(row)) else panic("lost"))
  })

  loaded
}

// Its bundles count as released under the radius that it last ran with.
fn inherit_in_both(edit real: Dispatcher, edit model: Model) {
  real = reloaded(real, row => row is not :inherited(_))
  for _, edit bundle in model.released { bundle.reach = model.reach }
  model.last_inherited = model.last_id
}

fn step_both(edit real: Dispatcher, edit model: Model, step: Step) {
  match step {
    :report(post, slot, level) => report_in_both(edit real, edit model, post, slot, level)
    :report_everywhere(slot, level) => for post in 0..5 {
      report_in_both(edit real, edit model, post, slot, level)
    }
    :report_too_late(post, level) => {
      subject = subject_at((post, model.first_open_hour - 1))
      expect real.report(subject, Reading(level)) fails :forgotten
    }
    :exclude(post, first, last) => order_both(edit real, edit model, post, first, last, true)
    :include(post, first, last) => order_both(edit real, edit model, post, first, last, false)
    :rename(post, to) => rename_in_both(edit real, edit model, model.label_of(post), to)
    :rename_any(from, to) => rename_in_both(edit real, edit model, from, to)
    :register_again(post, label) => register_again(edit real, model, post, label)
    :hand_out => _ = hand_out_in_both(edit real, edit model)
    :hand_out_all => while hand_out_in_both(edit real, edit model) {}
    :flag(pick, flag) => flag_in_both(edit real, edit model, pick % (model.last_id + 2), flag)
    :flag_all(flag) => for id in 1..=model.last_id { flag_in_both(edit real, edit model, id, flag) }
    :renew_lease(pick) => renew_in_both(edit real, edit model, pick % (model.last_id + 2))
    :tick => wait_in_both(edit real, edit model, 1)
    :let_leases_run_out => wait_in_both(edit real, edit model, lease_ticks)
    :configure(reach, needed, tolerance) =>
      configure_both(edit real, edit model, reach, needed, tolerance)
    :forget_before(shift) => forget_in_both(edit real, edit model, model.first_open_hour + shift)
    :drop_before(shift, reach, needed) =>
      drop_in_both(edit real, edit model, model.first_open_hour + shift, reach, needed)
    :reload => real = reloaded(real, _ => true)
    :inherit => inherit_in_both(edit real, edit model)
  }
}

// ## Comparing them

fn summary(real: Dispatcher, id: BundleId, bundle: Bundle) -> Released {
  reply = replies.bundle(real.archive, real.stations, id).trim_prefix("BUNDLE {id} ")
  Released {
    key: key_of(bundle.subject),
    reading: bundle.reading.to_int(:down),
    neighbors: bundle.neighbors.map(other => (Int(other.station), other.reading.to_int(:down))),
    reach: Int(real.archive.inherited.radius_of(id, bundle)) / 1_200,
    tolerance: bundle.rules.tolerance.to_int(:down),
    names: reply.lines().map(line => Text(line.cut(' ').0)),
  }
}

fn expect_same_results(real: Dispatcher, model: Model) {
  expect real.stations.all == [0, 1, 2, 3, 4].map(post => station_at(post, model.label_of(post)))
  summaries = real.archive.bundles.map((id, bundle) => (Int(id), summary(real, id, bundle)))
  expect Map.of_pairs(summaries) == model.released
  expect Map.of_pairs(real.archive.flags.map((id, flag) => (Int(id), flag))) == model.flags
  expect real.status() == Status {
    short: Size(model.has_news.size - model.line.size),
    ready: model.line.size + model.overdue().size,
    lent: model.lent_at.size,
  }

  expect real.backlog.queue.map(subject => key_of(subject)) == model.line
  expect real.excluded.all((hour, _) => real.hours.has(hour))
  for hour in 0..model.first_open_hour + 4 {
    expect real.has_forgotten(Hour(hour))
      == (hour < model.first_open_hour and not model.readings.any((key, _) => key.1 == hour))
    for post in 0..5 { expect_same_for(real, model, (post, hour)) }
  }
}

fn expect_same_for(real: Dispatcher, model: Model, key: Key) {
  history = model.history(key)
  newest_flagged = history.filter(id => model.flags.has(id)).max()
  expect real.archive.history(subject_at(key)).map(id => Int(id)) == history
  expect real.archive.published(subject_at(key)).map(id => Int(id)) == newest_flagged
  expect real.awaits_recheck(subject_at(key))
    == (model.has_news.has(key) or history.max() != newest_flagged)
  expect real.reject_list.has(subject_at(key))
    == (key.1 >= model.first_open_hour and model.is_excluded(key))

  // Whatever the rule for rechecks is, a result that's called settled has only the latest readings,
  // and no neighbor that's excluded. It has every other reading that its own radius reaches.
  if newest_flagged is some(id) and not real.awaits_recheck(subject_at(key)) {
    settled = model.released[id]
    expect settled.reading == model.readings[key]
    for (post, reading) in settled.neighbors {
      expect reading == model.readings[(post, key.1)] and not model.is_excluded((post, key.1))
    }

    // An inherited one may have lacked some before it counted as having that radius.
    if id <= model.last_inherited { return }
    for post in 0..5 {
      other = (post, key.1)
      if 1 <= (post - key.0).abs() <= settled.reach and not model.is_excluded(other) {
        expect model.readings.get(other) == settled.neighbors.first_where(used => used.0 == post)?.1
      }
    }
  }
}

fn run_both(steps: [Step]) {
  var real = Dispatcher(rules_for(2, 2, 1)), model = Model {}
  real.forget_before(1)
  for post in 0..5 { real.add_station(station_at(post, post)) }

  for step in steps + [:hand_out_all] {
    step_both(edit real, edit model, step)
    expect_same_results(real, model)
  }

  // No work is left behind.
  expect real.status().ready == 0 and not model.has_news.any(key => model.has_enough(key))
}

test "the dispatcher agrees with a plain model, and leaves no work behind" (steps: List<Step>) {
  run_both(steps)
}

// Short runs seldom get as far as a finished hour, so these begin with one, and with a second that
// workers are partway through.
test "it still agrees once there are results to recheck and to forget" (steps: List<Step>) {
  opening: List<Step> = [
    :report_everywhere(0, 0),
    :report(2, 0, 2),
    :hand_out_all,
    :flag_all(:good),
    :flag_all(:bad),
    :report_everywhere(1, 1),
    :hand_out,
    :tick,
    :hand_out,
  ]
  run_both(opening + steps)
}

// The later hour is reported first, so the order of the queue can't come from that of the reports.
test "it still agrees once exclusions have left some rechecks short" (steps: List<Step>) {
  opening: List<Step> = [
    :report_everywhere(1, 1),
    :report_everywhere(0, 0),
    :hand_out_all,
    :flag_all(:good),
    :exclude(1, 0, none),
    :hand_out,
    :exclude(3, 1, 1),
  ]
  run_both(opening + steps)
}

// Two readings are missing from the results, of which one is excluded. The radius then shrinks.
test "it still agrees once the radius is narrower than that of some results" (steps: List<Step>) {
  opening: List<Step> = [
    :configure(3, 1, 1),
    :exclude(4, 0, none),
    :report(1, 0, 0),
    :report(2, 0, 0),
    :report(3, 0, 0),
    :report(4, 0, 0),
    :hand_out_all,
    :flag_all(:good),
    :configure(1, 1, 1),
  ]
  run_both(opening + steps)
}

// One station has had three names in bundles, and has taken its first back.
test "it still agrees once stations have been renamed between releases" (steps: List<Step>) {
  opening: List<Step> = [
    :report_everywhere(0, 0),
    :hand_out,
    :rename(1, 5),
    :hand_out,
    :rename(1, 6),
    :rename(2, 7),
    :hand_out,
    :rename(1, 1),
  ]
  run_both(opening + steps)
}

test "an earlier build's bundles count as released under the radius that it last ran with" {
  released_under = each<Reach>(1, 2, 3)
  last_ran_with = each<Reach>(1, 2, 3)
  var real = Dispatcher(rules_for(released_under, 1, 1))
  for post in 0..5 { real.add_station(station_at(post, post)) }
  for post in 0..2 { real.report(subject_at((post, 0)), 0) }
  while real.hand_out(Moment.epoch()) is some(id) { real.set_flag(id, :good) }
  real.set_rules(rules_for(last_ran_with, 1, 1))

  real = reloaded(real, row => row is not :inherited(_))
  real.set_rules(rules_for(1, 1, 1))
  real = reloaded(real, _ => true)
  expect real.status().ready == 0
  real.report(subject_at((3, 0)), 0)
  expect real.awaits_recheck(subject_at((0, 0))) == (last_ran_with == 3)
  expect real.awaits_recheck(subject_at((1, 0))) == (last_ran_with >= 2)
}

test "renaming back and forth takes no more room, unless bundles are released in between" {
  var real = Dispatcher(rules_for(1, 1, 0))
  real.add_station(station_at(0, 0))
  for turn in 0..100 { real.rename(name_for(turn % 2), name_for(1 - turn % 2)) }
  expect real.stations.former_names.size == 1 and real.archive.names_in_bundles[0].size == 1
}
