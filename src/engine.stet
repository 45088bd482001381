// Runs commands on the Dispatcher, one at a time, and saves each before its caller gets the reply.
import bytes { Bytes }
import error
import runtime
import server/listener
import server/slots
import server/state_machine
import ./archive { BundleId, Flag }
import ./bundles { Rules, StationHour }
import ./dispatcher { Dispatcher, Status }
import ./memory
import ./refusal { Refusal }
import ./replies
import ./spans { Span }
import ./stations { Name, Station }
import ./units { Hour, Reading }

pub type Command =
  | set_rules(Rules)
  | forget_before(Hour)
  | add_station(Station)
  | report(name: Name, hour: Hour, reading: Reading)
  | hand_out(now: Moment)
  | expire_leases(now: Moment, length: Duration)
  | set_flag(id: BundleId, flag: Flag)
  | drop_before(Hour)
  | exclude(name: Name, first: Hour, last: Hour?)
  | include(name: Name, first: Hour, last: Hour?)
  | rename(from: Name, to: Name)
  | renew_lease(id: BundleId, now: Moment)

pub Command is Bytes

// The engine undoes a command that outgrows the memory, and then refuses all others that add data
// until a restart. So each comes with the room that it may take, and is refused if it needs more.
pub data Order { command: Command, room: Size, may_take_long: Bool }

// The log has just the command, which was found to fit before it was written.
pub Order is StandIn {
  fn stand_in(self) -> Command { @command }

  fn from_stand_in(take command: Command) -> Order? {
    Order { command, room: Size.max_items(), may_take_long: true }
  }
}

pub type Query =
  | status
  | bundle(BundleId)
  | published(name: Name, hour: Hour)
  | history(name: Name, hour: Hour)
  | excluded_spans(Name)
  | excluded_stations
  | count_unfinished(limit: Hour, rules: Rules)

pub data Question { query: Query, max_reply_size: Size }

// A reply is only worded if it can't be longer than was allowed. It's frozen so that its connection
// needs no copy.
pub type Reply = worded(Frozen<Text>) | too_long(size: Size)

pub type Found = status(Status) | count(Int) | reply(Reply) | refused(Refusal)

// The answer to a hand-out. No other command has more to say than that it was done.
pub data Loan { id: BundleId, reply: Reply }

pub shared port Engine = state_machine.Machine<Dispatcher, Order, Question, Loan?, Refusal, Found>

// Loads what's saved in `folder`, and answers commands under `rules` for as long as `serve` runs.
// It fails before it forgets or serves anything if it has no room for the rules.
pub fn run(folder: Path, rules: Rules, forget_before: Hour?, serve: concurrent fn()) {
  with_saved_state(folder, rules, () => {
    maintain(:set_rules(rules))
    if forget_before is some(limit) { forget(:forget_before(limit)) }
    serve()
  })
}

// Drops the hours before `limit` from what's saved in `folder`, ahead of `run`. That then loads
// just what's left, which frees the most room: a collection keeps its size as it empties, and one
// that's shrunk to fit doubles at the next report.
pub fn drop_unfinished(folder: Path, rules: Rules, limit: Hour) {
  with Engine = state_machine.new() {
    with_saved_state(folder, rules, () => {
      :count(unfinished) =
        ask(:count_unfinished(limit, rules)) else panic("that's how it's answered")
      forget(:drop_before(limit))
      Log.line("unfinished hours dropped: {unfinished}")
    })
  }
}

// `rules` are only for a new folder.
fn with_saved_state(folder: Path, rules: Rules, work: concurrent fn() fails error.Error) {
  max_reply_size = short_reply_size()
  state_machine.run(
    Engine,
    folder,
    () => Dispatcher(rules),
    state_machine.Config<Order> { may_grow: needs_room },
    execute: (state, order) => apply(edit state, order.command, max_reply_size),
    look_up: (state, question) => find(state, question) catch reason { Found.refused(reason) },
    serve: work,
    precheck: (state, order) => {
      refuse_idle(state, order.command)
      if not (fits(state, order) catch _ { true }) { fail Refusal.no_room }
    },
  )
}

// The hours stay on the disk until a snapshot replaces them. One is taken even if there's nothing
// new to forget, since an earlier start may have crashed before its own.
fn forget(command: Command) {
  maintain(command)
  if not state_machine.snapshot_now(Engine) {
    Log.line("can't save a snapshot, so forgotten hours may still be on the disk")
  }
}

// Returns once the command is on disk.
pub fn execute(command: Command) -> ignorable Loan? {
  // **No report is from the future.** Its hour begins within an hour of what the clock says.
  claim before state_machine.execute<Dispatcher, Order, Question, Loan?>(_, sent) {
    if sent.command is :report(_, hour, _) {
      last Clock.now() returned now and Int(hour) * 3600 <= now.seconds() + 3600
    }
  }

  // Nor is either hour of an exclusion or an inclusion.
  claim before state_machine.execute<Dispatcher, Order, Question, Loan?>(_, sent) {
    if sent.command is :exclude(_, first, end) | :include(_, first, end) {
      last Clock.now() returned now
        and Int(first) * 3600 <= now.seconds() + 3600
        and Int(end else first) * 3600 <= now.seconds() + 3600
    }
  }

  // This isn't left to `apply`, since a restart runs that again, perhaps with the clock set back.
  if latest_hour_in(command) is some(hour) and hour.start() > Clock.now() + 1h {
    fail Refusal.future_hour
  }

  // Many commands may be on their way, each counting on the same room. So this offers just a share,
  // which can't take a server that isn't full as far as the 80% at which the engine undoes one.
  share = min(memory.room(), memory.limit() / 20)
  order = Order { command, room: share, may_take_long: false }
  state_machine.execute(Engine, order) catch Refusal(:no_room) { execute_large(command) }
}

// These run one at a time, so each can be offered all the room there is.
fn execute_large(command: Command) -> Loan? {
  slots.run_when_free("large commands", () => 1, forever, () => {
    began = Clock.monotonic()
    if command is :hand_out(_) and HandOuts.are_paused(began) { fail no_room(command) }

    order = Order { command, room: memory.room(), may_take_long: true }
    state_machine.execute(Engine, order) catch Refusal(:no_room) {
      if command is :hand_out(_) {
        HandOuts.pause_until(began + (Clock.monotonic() - began) * 10)
      }

      fail no_room(command)
    }
  }) else fail error.stopped("it was canceled while it waited for its turn")
}

fn no_room(command: Command) -> error.Error {
  if command is :set_rules(_) {
    error.new(507, "the new rules need more memory, for all the readings that they make ready")
  } else {
    error.new(507, "it needs more memory than there is")
  }
}

// Finding that a hand-out has no room can hold up every caller for seconds, and workers keep
// asking. So that answer stands for ten times as long as it took.
type Pause { until: MonotonicTime? = none }

shared port HandOuts = Pause { are_paused, pause_until }
default HandOuts = Pause {}

fn Pause.are_paused(self, now: MonotonicTime) -> Bool { @until is some(end) and now < end }
fn Pause.pause_until(edit self, end: MonotonicTime) { @until = end }

// The latest hour that a client's command names.
fn latest_hour_in(command: Command) -> Hour? {
  match command {
    :report(_, hour, _) => hour
    :exclude(_, first, last) | :include(_, first, last) => max(first, last else first)
    :add_station(_) | :rename(_, _) | :hand_out(_) | :set_flag(_, _) | :renew_lease(_, _) => none
    :set_rules(_) | :expire_leases(_, _) | :forget_before(_) | :drop_before(_) => none
  }
}

// Runs one of the server's own commands. It's no failure if there's nothing to do.
pub fn maintain(command: Command) {
  execute(command) catch Refusal(_) { return }
}

// Passes the reply to `send`. It shows nothing that a crash could undo.
pub fn look_up(query: Query, send: fn(Str) fails listener.EndReason | error.Error) {
  with_text(query, reply_to(query, short_reply_size()), send)
}

// A reply of up to this size needs no turn, since hundreds of them fit on a full server.
fn short_reply_size() -> Size { memory.limit() / 2048 }

// Passes the text of a query's reply to `send`. One that was too long waits its turn for memory.
pub fn with_text(query: Query, reply: Reply, send: fn(Str) fails listener.EndReason | error.Error) {
  match reply {
    :worded(text) => send(text)
    :too_long(size) => slots.run_when_free_by_size(
      "long replies",
      size,
      memory.limit() / 16,
      10s,
      () => send(long_reply(query, size)),
    ) else fail error.unavailable("other long replies are taking the memory")
  }
}

// It allows for a list that has grown a little since it was measured.
fn long_reply(query: Query, size: Size) -> Frozen<Text> {
  allowed = size + short_reply_size()
  _reservation = runtime.reserve(allowed) else fail error.new(507, "there's no room for its reply")
  :worded(text) = reply_to(query, allowed) else fail error.unavailable("its reply kept growing")
  text
}

fn reply_to(query: Query, max_size: Size) -> Reply {
  match ask(query, max_size) {
    :status(counts) => :worded(Frozen.of(replies.status(counts)))
    :count(_) => panic("no client can ask for that")
    :reply(reply) => reply
    :refused(reason) => fail reason
  }
}

pub fn status() -> Status {
  :status(counts) = ask(:status) else panic("that's how it's answered")
  counts
}

fn ask(query: Query, max_reply_size: Size = 0) -> Found {
  state_machine.look_up(Engine, Question { query, max_reply_size })
}

// When memory is short, these are refused. Workers can still flag what they hold, and the operator
// can still make room.
fn needs_room(order: Order) -> Bool {
  // **A full server isn't stuck.** It can start, finish the work that's out, and forget.
  claim if order.command is :set_flag(_, _) | :set_rules(_) | :expire_leases(_, _) { not result }
  claim if order.command is :forget_before(_) | :drop_before(_) | :renew_lease(_, _) { not result }

  match order.command {
    :add_station(_) | :rename(_, _) | :report(_, _, _) | :hand_out(_) => true
    :exclude(_, _, _) | :include(_, _, _) => true
    :set_rules(_) | :expire_leases(_, _) | :set_flag(_, _) => false
    :forget_before(_) | :drop_before(_) | :renew_lease(_, _) => false
  }
}

// This fails for a command that `apply` will refuse anyway.
fn fits(state: Dispatcher, order: Order) -> Bool {
  room = order.room
  match order.command {
    :report(name, hour, _) => state.has_room_to_report(subject_of(state, name, hour), room)
    :exclude(name, first, last) =>
      state.has_room_to_list(state.stations.id_of(name), span_of(first, last), true, room)
    :include(name, first, last) =>
      state.has_room_to_list(state.stations.id_of(name), span_of(first, last), false, room)
    :hand_out(_) => state.has_room_to_hand_out(room, order.may_take_long)
    :set_rules(rules) => state.has_room_for_rules(rules, room)
    :add_station(_) | :rename(_, _) | :set_flag(_, _) | :expire_leases(_, _) => true
    :forget_before(_) | :drop_before(_) | :renew_lease(_, _) => true
  }
}

// Keeps the commands that usually change nothing out of the log. That also lets the server start on
// a full disk.
fn refuse_idle(state: Dispatcher, command: Command) {
  is_idle = match command {
    :set_rules(rules) => rules == state.rules
    :forget_before(limit) | :drop_before(limit) => state.has_forgotten_all_before(limit)
    :hand_out(_) => state.status().ready == 0
    :expire_leases(now, length) => state.leases.expired(now, length).is_empty()
    :add_station(_) | :rename(_, _) | :report(_, _, _) | :set_flag(_, _) => false
    :exclude(_, _, _) | :include(_, _, _) | :renew_lease(_, _) => false
  }

  if is_idle { fail Refusal.nothing_to_do }
}

fn apply(edit state: Dispatcher, command: Command, max_reply_size: Size) -> Loan? {
  // No other command drops unfinished work, and this one drops no more than it says.
  claim before Dispatcher.drop_before(_, limit) { command == :drop_before(limit) }

  match command {
    :set_rules(rules) => state.set_rules(rules)
    :forget_before(limit) => state.forget_before(limit)
    :drop_before(limit) => state.drop_before(limit)
    :add_station(station) => state.add_station(station)
    :rename(from, to) => state.rename(from, to)
    :report(name, hour, reading) => state.report(subject_of(state, name, hour), reading)
    :hand_out(now) => {
      id = state.hand_out(now) else fail Refusal.nothing_to_do
      return Loan { id, reply: bundle_reply(state, id, max_reply_size) }
    }
    :expire_leases(now, length) => state.expire_leases(now, length)
    :renew_lease(id, now) => state.renew_lease(id, now)
    :set_flag(id, flag) => state.set_flag(id, flag)
    :exclude(name, first, last) => state.exclude(state.stations.id_of(name), span_of(first, last))
    :include(name, first, last) => state.include(state.stations.id_of(name), span_of(first, last))
  }

  none
}

fn find(state: Dispatcher, question: Question) -> Found {
  max_size = question.max_reply_size
  match question.query {
    :status => :status(state.status())
    :count_unfinished(limit, rules) => :count(state.count_unfinished(limit, rules))
    :bundle(id) => :reply(bundle_reply(state, id, max_size))
    :published(name, hour) =>
      :reply(:worded(Frozen.of(replies.published(state, subject_of(state, name, hour)))))
    :history(name, hour) => {
      subject = subject_of(state, name, hour)
      size = replies.history_size(state, subject)
      :reply(word_if_short(size, max_size, () => replies.history(state, subject)))
    }
    :excluded_spans(name) => {
      station = state.stations.id_of(name)
      size = replies.excluded_spans_size(state, station)
      :reply(word_if_short(size, max_size, () => replies.excluded_spans(state, station)))
    }
    :excluded_stations => {
      size = replies.excluded_stations_size(state)
      :reply(word_if_short(size, max_size, () => replies.excluded_stations(state)))
    }
  }
}

fn bundle_reply(state: Dispatcher, id: BundleId, max_size: Size) -> Reply {
  size = replies.bundle_size(state.archive, id)
  word_if_short(size, max_size, () => replies.bundle(state.archive, state.stations, id))
}

fn word_if_short(size: Size, max_size: Size, word: fn() -> Text fails Refusal) -> Reply {
  if size <= max_size { :worded(Frozen.of(word())) } else { :too_long(size) }
}

fn subject_of(state: Dispatcher, name: Name, hour: Hour) -> StationHour {
  if state.has_forgotten(hour) { fail Refusal.forgotten }
  StationHour { station: state.stations.id_of(name), hour }
}

fn span_of(first: Hour, last: Hour?) -> Span { Span { first, last: last else spans.no_end } }
