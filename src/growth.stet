// Works out beforehand whether a change fits in `room` more bytes. Only the backlog and the
// exclusions can grow by much at once. Each test tries a rough bound first, which is cheap, and
// counts only if that doesn't fit.
part of dispatcher

// For an hour's first excluded reading, with the spare slot that its table may get.
const excluded_hour_size = 256

// How many station-hours may join each part of the backlog.
data Moves { to_short: Size = 0, to_queue: Size = 0 }

pub fn Dispatcher.has_room_to_report(self, subject: StationHour, room: Size) -> Bool {
  if subject.hour < @first_open_hour { return true }
  most = 1 + (@hours.get(subject.hour)?.size else 0)
  if @backlog.growth(most, most) <= room { return true }

  var moves = Moves { to_short: 1, to_queue: 1 }
  if @hours.has(subject.hour) { @count_moves(subject, edit moves) }
  @backlog.growth(moves.to_short, moves.to_queue) <= room
}

// For an EXCLUDE, or else an INCLUDE.
pub fn Dispatcher.has_room_to_list(
  self,
  station: StationId,
  span: Span,
  excludes: Bool,
  room: Size,
) -> Bool {
  if span.first < @first_open_hour { return true }
  most_hours = min(Int(span.last) - Int(span.first) + 1, @hours.size)
  most = most_hours * @stations.all.size
  rough = Moves { to_short: most, to_queue: most }
  if @listing_growth(most_hours, rough, excludes) <= room { return true }

  var hours = 0, moves = Moves {}
  for hour, readings in @hours {
    source = StationHour { station, hour }
    if span.has(hour) and readings.has(station) and @is_excluded(source) != excludes {
      hours += 1
      @count_moves(source, edit moves)
    }
  }

  @listing_growth(hours, moves, excludes) <= room
}

fn Dispatcher.listing_growth(self, hours: Size, moves: Moves, excludes: Bool) -> Int {
  if not excludes { return @backlog.growth(moves.to_short, moves.to_queue) }

  // An exclusion also gathers what it leaves short in a set of its own.
  @backlog.growth(moves.to_short, moves.to_queue)
    + memory.set_growth(0, 0, moves.to_short)
    + hours * excluded_hour_size
}

// Takes it that each station-hour that `source` could bear on goes wherever it isn't yet.
fn Dispatcher.count_moves(self, source: StationHour, edit moves: Moves) {
  readings = @hours[source.hour]
  radius = max(@rules.radius, @archive.widest_radius(source.hour))
  for near in neighbors.find(@stations.all, readings, neighbors.nobody, source.station, radius) {
    other = StationHour { ..source, station: near.station }
    if not @backlog.short.has(other) { moves.to_short += 1 }
    if not @backlog.is_queued(other) { moves.to_queue += 1 }
  }
}

// After stricter rules, a hand-out sends all that's short at the front of the queue back to wait.
// Counting those may take seconds, so without `may_take_long` it only looks at the first.
pub fn Dispatcher.has_room_to_hand_out(self, room: Size, may_take_long: Bool) -> Bool {
  if not @leases.overdue.is_empty() or @backlog.growth(@backlog.queue.size, 0) <= room {
    return true
  }

  for at, subject in @backlog.queue {
    if @has_enough_neighbors(subject, @rules) { return true }
    if not may_take_long or @backlog.growth(at + 1, 0) > room { return false }
  }

  true
}

pub fn Dispatcher.has_room_for_rules(self, rules: Rules, room: Size) -> Bool {
  // Rules that make nothing ready are never refused.
  claim result or any subject in @backlog.short { @has_enough_neighbors(subject, rules) }

  if @backlog.growth(0, @backlog.short.size) <= room { return true }
  freed = @backlog.short.count(subject => @has_enough_neighbors(subject, rules))
  freed == 0 or @backlog.growth(0, freed) <= room
}
