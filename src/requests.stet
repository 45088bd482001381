// Parses a line into a request. README.md describes the protocol.
import ./archive { BundleId, Flag }
import ./engine { Command, Query }
import ./places { Degrees, Latitude, Longitude, Place }
import ./refusal { Refusal }
import ./stations { Name, Station }
import ./units { Hour, Hundredths, Reading }

pub type Request = command(Command) | query(Query) | next(timeout: Duration)

pub fn parse(line: [u8]) -> Request {
  words = line.utf8_lossy().words().map(word => Text(word))
  verb = words.first() else fail Refusal.unknown_command
  arguments = words[1..]
  request = match verb {
    "STATION" => parse_station(arguments)
    "REPORT" => parse_report(arguments)
    "NEXT" => parse_next(arguments)
    "FLAG" => parse_flag(arguments)
    "PUBLISHED" => parse_published(arguments)
    "HISTORY" => parse_history(arguments)
    "SHOW" => parse_show(arguments)
    "STATUS" => if arguments.is_empty() { Request.query(:status) } else { none }
    else => fail Refusal.unknown_command
  }

  request else fail Refusal.bad_arguments
}

fn parse_station(arguments: [Text]) -> Request? {
  [name, latitude, longitude] = arguments else return none
  place = Place {
    latitude: try Latitude.of(try Degrees.read(latitude)),
    longitude: try Longitude.of(try Degrees.read(longitude)),
  }

  :command(:add_station(Station { name: try Name.of(name), place }))
}

fn parse_report(arguments: [Text]) -> Request? {
  [name, hour, value] = arguments else return none
  reading = try Reading.of(try Hundredths.read(value))
  :command(:report(try Name.of(name), try Hour.read(hour), reading))
}

fn parse_next(arguments: [Text]) -> Request? {
  [seconds] = arguments else return none
  :next(Duration.from_seconds(try seconds.parse_digits(10)))
}

fn parse_flag(arguments: [Text]) -> Request? {
  [id, flag] = arguments else return none
  :command(:set_flag(BundleId(try id.parse_digits(10)), try Flag.from_name(flag)))
}

fn parse_published(arguments: [Text]) -> Request? {
  [name, hour] = arguments else return none
  :query(:published(try Name.of(name), try Hour.read(hour)))
}

fn parse_history(arguments: [Text]) -> Request? {
  [name, hour] = arguments else return none
  :query(:history(try Name.of(name), try Hour.read(hour)))
}

fn parse_show(arguments: [Text]) -> Request? {
  [id] = arguments else return none
  :query(:bundle(BundleId(try id.parse_digits(10))))
}
