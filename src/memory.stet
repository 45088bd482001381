// The rule for memory: how the limit is shared out, and whether a command fits in what's left.
// Nothing here waits. rationing.stet and long_replies.stet have callers take turns by it.
import runtime
import ./backlog { Backlog }
import ./bundles { Rules, StationHour }
import ./commands { Command }
import ./dispatcher { Dispatcher }
import ./neighbors
import ./spans { Span }
import ./stations { Name }
import ./units { Hour }

// ## Shares of the limit

// The state machine refuses commands that add data from here. It undoes one that gets to 80%.
const full_at_percent = 70

// Each of these says how many such shares make up the whole limit.
const small_command_shares = 20  // It's too little to take a server that isn't full to 80%.
const long_reply_shares = 16     // All the long replies that are being sent have one between them.
const short_reply_shares = 2048  // Hundreds of these fit in what a full server has left.

fn limit() -> Size { Size(runtime.read(:memory_limit) else Size.max_items()) }

// What the state may still grow by before the server is full.
fn room_left() -> Size {
  Size(max(limit() / 100 * full_at_percent - (runtime.read(:memory_long_lived) else 0), 0))
}

// A reply of up to this size needs no turn.
pub fn short_reply_size() -> Size { limit() / short_reply_shares }

pub fn room_for_long_replies() -> Size { limit() / long_reply_shares }

// ## Budgets

// The state machine undoes a command that outgrows the memory, and then refuses all others that add
// data until a restart. So each comes with the room that it may take, and is refused if it needs
// more. `may_take_long` says whether finding that out may hold up other callers.
pub data BudgetedCommand { command: Command, room: Size, may_take_long: Bool }

// The log has just the command, which was found to fit before it was written.
pub BudgetedCommand is StandIn {
  fn stand_in(self) -> Command { @command }

  fn from_stand_in(take command: Command) -> BudgetedCommand? {
    BudgetedCommand { command, room: Size.max_items(), may_take_long: true }
  }
}

// Many commands may be on their way, each counting on the same room, so this gives just a share.
pub fn with_small_budget(command: Command) -> BudgetedCommand {
  share = min(room_left(), limit() / small_command_shares)
  BudgetedCommand { command, room: share, may_take_long: false }
}

// Only one command may have this at a time.
pub fn with_whole_budget(command: Command) -> BudgetedCommand {
  BudgetedCommand { command, room: room_left(), may_take_long: true }
}

// ## Whether a command fits

// A full server refuses these. Workers can still flag what they hold, and the operator can still
// make room.
pub fn needs_room(budgeted: BudgetedCommand) -> Bool {
  // **A full server isn't stuck.** It can start, finish the work that's out, and forget.
  claim if budgeted.command is :set_flag(_, _) | :set_rules(_) | :expire_leases(_, _) { not result }
  claim if budgeted.command is :forget_before(_) | :drop_before(_) | :renew_lease(_, _) {
    not result
  }

  match budgeted.command {
    :add_station(_) | :rename(_, _) | :report(_, _, _) | :hand_out(_) => true
    :exclude(_, _, _) | :include(_, _, _) => true
    :set_rules(_) | :expire_leases(_, _) | :set_flag(_, _) => false
    :forget_before(_) | :drop_before(_) | :renew_lease(_, _) => false
  }
}

// Only the backlog and the exclusions can grow by much at once. Each test tries a rough bound
// first, which is cheap, and counts only if that doesn't fit. A command that will be refused anyway
// needs no room, so it gets its own refusal.
pub fn fits(state: Dispatcher, budgeted: BudgetedCommand) -> Bool {
  room = budgeted.room
  match budgeted.command {
    :report(name, hour, _) => has_room_to_report(state, name, hour, room)
    :exclude(name, first, last) =>
      has_room_for_span(state, :exclusion, name, Span.between(first, last), room)
    :include(name, first, last) =>
      has_room_for_span(state, :inclusion, name, Span.between(first, last), room)
    :hand_out(_) => has_room_to_hand_out(state, room, budgeted.may_take_long)
    :set_rules(rules) => has_room_for_rules(state, rules, room)
    :add_station(_) | :rename(_, _) | :set_flag(_, _) | :expire_leases(_, _) => true
    :forget_before(_) | :drop_before(_) | :renew_lease(_, _) => true
  }
}

// How many station-hours may join each part of the backlog.
data Moves { to_short: Size = 0, to_queue: Size = 0 }

fn has_room_to_report(state: Dispatcher, name: Name, hour: Hour, room: Size) -> Bool {
  subject = state.subject_of(name, hour) catch _ { return true }
  if hour < state.first_open_hour { return true }
  most = 1 + (state.hours.get(hour)?.size else 0)
  if backlog_growth(state.backlog, Moves { to_short: most, to_queue: most }) <= room { return true }

  var moves = Moves { to_short: 1, to_queue: 1 }
  if state.hours.has(hour) { count_moves(state, subject, edit moves) }
  backlog_growth(state.backlog, moves) <= room
}

type SpanChange = exclusion | inclusion

fn has_room_for_span(
  state: Dispatcher,
  change: SpanChange,
  name: Name,
  span: Span,
  room: Size,
) -> Bool {
  station = state.stations.id_of(name) catch _ { return true }
  if span.first < state.first_open_hour { return true }
  most_hours = min(Int(span.last) - Int(span.first) + 1, state.hours.size)
  most = most_hours * state.stations.all.size
  rough = Moves { to_short: most, to_queue: most }
  if span_growth(state.backlog, change, most_hours, rough) <= room { return true }

  excludes = change == :exclusion
  var hours = 0, moves = Moves {}
  for hour, readings in state.hours {
    source = StationHour { station, hour }
    if span.has(hour) and readings.has(station) and state.is_excluded(source) != excludes {
      hours += 1
      count_moves(state, source, edit moves)
    }
  }

  span_growth(state.backlog, change, hours, moves) <= room
}

// Takes it that each station-hour that `source` could bear on goes wherever it isn't yet.
fn count_moves(state: Dispatcher, source: StationHour, edit moves: Moves) {
  network = state.stations.all
  readings = state.hours[source.hour]
  radius = max(state.rules.radius, state.archive.widest_radius(source.hour))
  for near in neighbors.find(network, readings, neighbors.nobody, source.station, radius) {
    other = StationHour { ..source, station: near.station }
    if not state.backlog.short.has(other) { moves.to_short += 1 }
    if not state.backlog.is_queued(other) { moves.to_queue += 1 }
  }
}

// After stricter rules, a hand-out sends all that's short at the front of the queue back to wait.
// Counting those may take seconds, so without `may_take_long` it only looks at the first.
fn has_room_to_hand_out(state: Dispatcher, room: Size, may_take_long: Bool) -> Bool {
  if not state.leases.overdue.is_empty() { return true }
  waiting = state.backlog
  if backlog_growth(waiting, Moves { to_short: waiting.queue.size }) <= room { return true }

  for at, subject in waiting.queue {
    if state.has_enough_neighbors(subject, state.rules) { return true }
    if not may_take_long { return false }
    if backlog_growth(waiting, Moves { to_short: at + 1 }) > room { return false }
  }

  true
}

fn has_room_for_rules(state: Dispatcher, rules: Rules, room: Size) -> Bool {
  // Rules that make nothing ready are never refused.
  claim result or any subject in state.backlog.short { state.has_enough_neighbors(subject, rules) }

  short = state.backlog.short
  if backlog_growth(state.backlog, Moves { to_queue: short.size }) <= room { return true }
  freed = short.count(subject => state.has_enough_neighbors(subject, rules))
  freed == 0 or backlog_growth(state.backlog, Moves { to_queue: freed }) <= room
}

// ## What the tables take

// In bytes. They were measured, and test/memory_room.py fails if they're far too low.
const set_entry_size = 23       // A station-hour in a set.
const index_slot_size = 8       // A slot in a set's index.
const queue_slot_size = 12      // A slot in a queue.
const excluded_hour_size = 256  // An hour's first excluded reading, and a spare slot in its table.

// For a change to that many hours.
fn span_growth(waiting: Backlog, change: SpanChange, hours: Size, moves: Moves) -> Int {
  match change {
    :inclusion => backlog_growth(waiting, moves)

    // It also gathers what it leaves short in a set of its own.
    :exclusion =>
      backlog_growth(waiting, moves) + set_growth(0, 0, moves.to_short) + hours * excluded_hour_size
  }
}

// What's short is in a set. What's queued is in a queue, and in a set too.
fn backlog_growth(waiting: Backlog, moves: Moves) -> Int {
  set_growth(waiting.short.size, waiting.most_short, moves.to_short)
    + set_growth(waiting.queue.size, waiting.most_queued, moves.to_queue)
    + new_slots(waiting.queue.size, waiting.most_queued, moves.to_queue) * queue_slot_size
}

// What a set of station-hours takes for `added` more. `most` is the most that it has ever had.
fn set_growth(size: Size, most: Size, added: Size) -> Int {
  added * set_entry_size + new_slots(size, most, added) * index_slot_size
}

// A table doubles its slots whenever they run out, and keeps them as it empties.
fn new_slots(size: Size, most: Size, added: Size) -> Int {
  slots_for(max(size + added, most)) - slots_for(most)
}

fn slots_for(entries: Int) -> Int { 1 << max(entries - 1, 0).bit_width() }

expect [0, 1, 2, 3, 4, 5, 1024, 1025].map(n => slots_for(n)) == [1, 1, 2, 4, 4, 8, 1024, 2048]

expect (new_slots(8, 8, 0), new_slots(8, 8, 1), new_slots(8, 9, 8), new_slots(5, 8, 20))
  == (0, 8, 0, 24)
