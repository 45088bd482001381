// Reads the options, loads the saved data and starts the listener. README.md has the protocol.
import cli
import net
import system
import tasks
import time
import server/listener
import server/state_machine
import ./bundles { NeighborCount, Rules, Tolerance }
import ./engine { Engine }
import ./talk
import ./units { Distance, Hour }
import ./workers { Workers }

// Every command goes through the one function whose claim keeps out reports from the future.
claim never uses state_machine.execute except [engine.execute]
claim never uses state_machine.call_all except [engine.execute, state_machine.look_up]

// **Unfinished work is only dropped when the operator asks,** and only before the date they gave.
claim before engine.execute(command) {
  if command is :drop_before(limit) {
    any cli.read<Options>(_, _, _, _, _) returned options {
      options.drop_unfinished
        and options.forget_before is some(date)
        and (limit == 0 or Int(limit) == date.day_number() * 24)
    }
  }
}

type Lease = Duration where it >= 1s

// Hands weather readings to quality-control workers, once enough neighbors have reported.
data Options is cli.Cli {
  listen: net.Address,               // where stations and workers connect
  data: cli.File,                    // the folder for the saved data
  radius: Distance = 50_000,         // how far to look for neighbors, in meters
  min_neighbors: NeighborCount = 3,  // how many of them have to report
  tolerance: Tolerance = 5,          // how far a reading may be from its estimate
  lease: Lease = 1m,                 // how long a worker has to flag a bundle
  forget_before: time.Date?,         // delete the hours before this date, for good
  drop_unfinished: Bool,             // with that, delete them even if they're unchecked
}

fn serve(address: net.Address, lease: Duration) {
  has_listened = listener.serve(
    address.host,
    address.port,
    talk.options,
    port => Console.line("listening on {address.line_with_port(port)}"),
    connection => talk.handle_connection(edit connection),
    talk.send_goodbye,
    background: () => workers.keep_supplied(lease),
  )
  if not has_listened { tasks.quit(1) }
}

// A mistyped year would delete everything, and shut out today's reports.
fn first_hour_to_keep(date: time.Date?) -> Hour? {
  first_day = try date
  if first_day > time.date(Clock.now()) {
    fail cli.invalid("buddy-check", "--forget-before can't be after today")
  }

  Hour.starting(first_day)
}

fn main() {
  system.private_file_modes()  // so that this machine's other users can't read what it saves
  options = cli.read<Options>("buddy-check")
  rules = Rules {
    radius: options.radius,
    min_neighbors: options.min_neighbors,
    tolerance: options.tolerance,
  }

  forget_before = first_hour_to_keep(options.forget_before)
  if options.drop_unfinished {
    if options.forget_before is none {
      fail cli.invalid("buddy-check", "--drop-unfinished needs --forget-before")
    }

    // A date before 1970 has no hours before it.
    engine.drop_unfinished(options.data.path(), rules, forget_before else 0)
  }

  with Engine = state_machine.new(), Workers = workers.Line() {
    engine.run(
      options.data.path(),
      rules,
      forget_before,
      () => serve(options.listen, options.lease),
    )
  }
}
