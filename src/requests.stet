// Parses a line into a request. README.md describes the protocol.
import ./archive { BundleId, Flag }
import ./commands { Command }
import ./places { Degrees, Latitude, Longitude, Place }
import ./queries { Query }
import ./refusal { Refusal }
import ./stations { Name, Station }
import ./units { Hour, Hundredths, Reading }

pub type Request = command(Command) | query(Query) | next(timeout: Duration)

pub fn parse(line: [u8]) -> Request {
  words = line.utf8_lossy().words().map(word => Text(word))
  verb = words.first() else fail Refusal.unknown_command
  arguments = words[1..]
  request = match verb {
    "STATION" => parse_station(arguments)
    "RENAME" => parse_rename(arguments)
    "REPORT" => parse_report(arguments)
    "NEXT" => parse_next(arguments)
    "FLAG" => parse_flag(arguments)
    "PUBLISHED" => parse_published(arguments)
    "HISTORY" => parse_history(arguments)
    "SHOW" => parse_show(arguments)
    "EXCLUDE" => parse_exclude(arguments)
    "INCLUDE" => parse_include(arguments)
    "EXCLUDED" => parse_excluded(arguments)
    "STATUS" => if arguments.is_empty() { Request.query(:status) } else { none }
    else => fail Refusal.unknown_command
  }

  request else fail Refusal.bad_arguments
}

fn parse_station(arguments: [Text]) -> Request? {
  [name, latitude, longitude] = arguments else return none
  place = Place {
    latitude: try Latitude.of(try Degrees.read(latitude)),
    longitude: try Longitude.of(try Degrees.read(longitude)),
  }

  :command(:add_station(Station { name: try Name.of(name), place }))
}

fn parse_rename(arguments: [Text]) -> Request? {
  [from, to] = arguments else return none
  :command(:rename(try Name.of(from), try Name.of(to)))
}

fn parse_report(arguments: [Text]) -> Request? {
  [name, hour, value] = arguments else return none
  reading = try Reading.of(try Hundredths.read(value))
  :command(:report(try Name.of(name), try Hour.read(hour), reading))
}

fn parse_next(arguments: [Text]) -> Request? {
  [seconds] = arguments else return none
  :next(Duration.from_seconds(try seconds.parse_digits(10)))
}

fn parse_flag(arguments: [Text]) -> Request? {
  [id, flag] = arguments else return none
  :command(:set_flag(BundleId(try id.parse_digits(10)), try Flag.from_name(flag)))
}

fn parse_published(arguments: [Text]) -> Request? {
  [name, hour] = arguments else return none
  :query(:published(try Name.of(name), try Hour.read(hour)))
}

fn parse_history(arguments: [Text]) -> Request? {
  [name, hour] = arguments else return none
  :query(:history(try Name.of(name), try Hour.read(hour)))
}

fn parse_show(arguments: [Text]) -> Request? {
  [id] = arguments else return none
  :query(:bundle(BundleId(try id.parse_digits(10))))
}

fn parse_exclude(arguments: [Text]) -> Request? {
  (name, first, last) = try parse_station_span(arguments)
  :command(:exclude(name, first, last))
}

fn parse_include(arguments: [Text]) -> Request? {
  (name, first, last) = try parse_station_span(arguments)
  :command(:include(name, first, last))
}

// Reads `name first [last]`.
fn parse_station_span(arguments: [Text]) -> (Name, Hour, Hour?)? {
  if not (2 <= arguments.size <= 3) { return none }
  name = try Name.of(arguments[0])
  first = try Hour.read(arguments[1])
  if arguments.size == 2 { return (name, first, none) }
  last = try Hour.read(arguments[2])
  if last < first { return none }
  (name, first, last)
}

fn parse_excluded(arguments: [Text]) -> Request? {
  match arguments {
    [] => :query(:excluded_stations)
    [name] => :query(:excluded_spans(try Name.of(name)))
    else => none
  }
}
