// Parses a line into a request. README.md describes the protocol.
import ./engine { Command }
import ./places { Degrees, Latitude, Longitude, Place }
import ./refusal { Refusal }
import ./stations { Name, Station }
import ./units { Hour, Hundredths, Reading }

pub type Request = command(Command) | status

pub fn parse(line: [u8]) -> Request {
  words = line.utf8_lossy().words().map(word => Text(word))
  verb = words.first() else fail Refusal.unknown_command
  arguments = words[1..]
  request = match verb {
    "STATION" => parse_station(arguments)
    "REPORT" => parse_report(arguments)
    "STATUS" => if arguments.is_empty() { Request.status } else { none }
    else => fail Refusal.unknown_command
  }

  request else fail Refusal.bad_arguments
}

fn parse_station(arguments: [Text]) -> Request? {
  [name, latitude, longitude] = arguments else return none
  place = Place {
    latitude: try Latitude.of(try Degrees.read(latitude)),
    longitude: try Longitude.of(try Degrees.read(longitude)),
  }

  :command(:add_station(Station { name: try Name.of(name), place }))
}

fn parse_report(arguments: [Text]) -> Request? {
  [name, hour, value] = arguments else return none
  reading = try Reading.of(try Hundredths.read(value))
  :command(:report(try Name.of(name), try Hour.read(hour), reading))
}
