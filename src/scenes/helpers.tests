// Helpers for the scenes, which run the real main on a simulated network, disk and clock. In a
// scene, today is 2027-03-01.
import time
import server/scenarios { close, kill, move_clock, power_loss, send_sigterm, start, write_bytes }
import ../main

// ## Starting and stopping

const required_options: List<Text> = ["--listen", "127.0.0.1:8090", "--data", "data"]

// With these, no lease runs out unless a test moves the clock.
pub const one_neighbor: List<Text> = ["--min-neighbors", "1", "--lease", "1h"]
pub const two_neighbors: List<Text> = ["--min-neighbors", "2", "--lease", "1h"]

// Runs a scene on a fresh server that has the default options.
pub fn with_server(scene: fn()) { scenarios.run(main.main, settings: required_options, scene) }

// Starts the server with just these options, after a SIGTERM if it's running.
pub fn start_with(options: [Text]) {
  start(required_options + options)
  hang_up()
}

// The same, with the options of the last start.
pub fn start_again() {
  start([])
  hang_up()
}

type Stop = sigterm | kill | power_loss

// The test runs once for each way to stop. SIGTERM leaves a snapshot, and the others leave the log
// to be replayed.
pub fn restart() {
  match each(Stop.all) {
    :sigterm => send_sigterm()
    :kill => kill()
    :power_loss => power_loss()
  }

  start_again()
}

// The test also runs once with no restart here.
pub fn perhaps_restart() {
  if each(false, true) { restart() }
}

pub fn set_clock(to: Str) {
  move_clock((time.parse(to) else panic("{to} isn't a time")) - Clock.now())
}

// ## Talking to the server
// In requests and replies, an hour such as T09 stands for 2026-01-01T09.

// It's kept until the next start, so a test fails if a reply closes it.
const usual_connection = "client"

// Has the next line open a new one. The write is because only what's open can be closed.
fn hang_up() {
  _ = write_bytes(usual_connection, "", 0s)
  close(usual_connection)
}

// Sends a line, and returns what arrives within a second.
pub fn ask(line: Str, on: Str = usual_connection) -> Text {
  exchange(on, "{line.replace(" T", " 2026-01-01T")}\n")
}

// Returns what arrives within a second, for a request that was sent earlier.
pub fn receive(connection: Str) -> Text { exchange(connection, "") }

fn exchange(connection: Str, sent: Str) -> Text {
  reply = write_bytes(connection, sent, 1s).bytes().utf8_lossy()
  reply.trim_suffix("\n").replace("2026-01-01T", "T")
}

// Each line has to get OK.
pub fn send(lines: [Str]) {
  for line in lines { expect ask(line) == "OK" }
}

// Each report is for T09, and is a name and a reading, as in "ash 10".
pub fn report(reports: [Str]) {
  for each_report in reports { send(["REPORT {each_report.replace(" ", " T09 ")}"]) }
}

// Takes a bundle whose words after BUNDLE begin as given, and returns all of it.
pub fn take_next(beginning: Str) -> ignorable Text {
  bundle = ask("NEXT 0")
  expect bundle.starts_with("BUNDLE {beginning} ")
  bundle
}

pub fn expect_status(counts: Str) { expect ask("STATUS") == "OK {counts}" }

// ## A network that most scenes use

// The first five stations are within 50 km of each other, and `far` has no neighbors.
pub fn with_network(scene: fn()) {
  with_server(() => {
    for station in ["ash 50", "birch 50.1", "cedar 49.9", "elm 50.2", "fir 49.8", "far 52"] {
      send(["STATION {station} 0"])
    }

    scene()
  })
}

// Makes four readings ready, in the order elm, ash, birch, cedar.
pub fn report_four_stations() { report(["ash 10", "birch 11", "cedar 12", "elm 13"]) }

// The first bundle for those reports.
pub const first_bundle = """
  BUNDLE 1 elm T09 check=1 reading=13.00 estimate=10.91 tolerance=5.00 strays=no neighbors=3
  ash reading=10.00 meters=22239 weight=0.272734704
  birch reading=11.00 meters=11120 weight=0.545444886
  cedar reading=12.00 meters=33359 weight=0.181820410
  """

// Has those four report, and flags their bundles, which are 1 to 4, as good.
pub fn check_four_stations() {
  report_four_stations()
  for id in 1..=4 {
    take_next("{id}")
    send(["FLAG {id} good"])
  }
}
