// These tests run the real main on a simulated network, disk and clock.
import tasks
import time
import server/scenarios {
  checkpoint, close, kill, move_clock, power_loss, send_sigterm, set_disk_fault, start, wait,
  write_bytes,
}

with scenarios

const flags: List<Text> = ["--listen", "127.0.0.1:8090", "--data", "data"]
const hour = "2027-01-07T09"

fn with_server(scene: fn()) { scenarios.run(main, settings: flags, scene) }

// The first five stations are within 50 km of each other, and `far` has no neighbors.
fn with_network(scene: fn()) {
  with_server(() => {
    for station in ["ash 50", "birch 50.1", "cedar 49.9", "elm 50.2", "fir 49.8", "far 52"] {
      expect ask("setup", "STATION {station} 0") == "OK"
    }

    scene()
  })
}

// Sends a line on the named connection, and returns what arrives within a second.
fn ask(connection: Str, line: Str) -> Text {
  write_bytes(connection, "{line}\n", 1s).bytes().utf8_lossy().trim_suffix("\n")
}

fn receive(connection: Str) -> Text {
  write_bytes(connection, "", 1s).bytes().utf8_lossy().trim_suffix("\n")
}

// Each report is a name and a reading, as in "ash 10". The connection is closed afterward, so that
// this still works after a restart.
fn report(reports: [Str]) {
  for each_report in reports {
    (name, reading) = each_report.cut(' ')
    expect ask("stations", "REPORT {name} {hour} {reading else ""}") == "OK"
  }

  close("stations")
}

// A power loss leaves the log to be replayed, and SIGTERM leaves a snapshot.
fn restart(is_clean: Bool) {
  if is_clean { send_sigterm() } else { power_loss() }
  start([])
}

fn set_clock(to: Str) {
  move_clock((time.parse(to) else panic("{to} isn't a time")) - Clock.now())
}

const first_bundle = """
  BUNDLE 1 elm 2027-01-07T09 check=1 reading=13.00 estimate=10.91 tolerance=5.00 strays=no neighbors=3
  ash reading=10.00 meters=22239 weight=0.272734704
  birch reading=11.00 meters=11120 weight=0.545444886
  cedar reading=12.00 meters=33359 weight=0.181820410
  """

// Has four stations report, and flags their bundles as good. Bundle 1 is elm's.
fn check_four_stations() {
  report(["ash 10", "birch 11", "cedar 12", "elm 13"])
  for id in 1..=4 {
    expect ask("first", "NEXT 0").starts_with("BUNDLE {id} ")
    expect ask("first", "FLAG {id} good") == "OK"
  }
}

test "a forgotten hour stays closed, and its ids aren't used again" {
  with_network(() => {
    check_four_stations()
    report(["far 0"])
    for name in ["ash", "birch", "cedar", "elm"] {
      expect ask("a", "REPORT {name} 2027-01-08T00 10") == "OK"
    }

    start(flags + ["--forget-before", "2027-01-08"])
    if each(true, false) { power_loss() }
    start(flags)
    expect ask("b", "SHOW 1") == "ERR unknown_bundle"
    expect ask("b", "PUBLISHED elm {hour}") == "ERR forgotten"
    expect ask("b", "REPORT elm {hour} 13") == "ERR forgotten"
    expect ask("b", "STATUS") == "OK short=0 ready=4 lent=0"
    expect ask("b", "NEXT 0").starts_with("BUNDLE 5 elm 2027-01-08T00 ")
  })
}

test "an hour isn't forgotten until the workers have finished it" {
  with_network(() => {
    report(["ash 10", "birch 11", "cedar 12", "elm 13"])
    start(flags + ["--forget-before", "2027-02-01"])
    expect ask("a", "REPORT fir {hour} 14") == "ERR forgotten"
    for id in 1..=4 { expect ask("a", "NEXT 0").starts_with("BUNDLE {id} ") }

    start([])
    for id in 1..=4 { expect ask("b", "FLAG {id} good") == "OK" }
    expect ask("b", "SHOW 1") == first_bundle

    start([])
    expect ask("c", "HISTORY elm {hour}") == "ERR forgotten"
  })
}

test "a reading that new rules free isn't forgotten by the same start" {
  with_network(() => {
    report(["ash 10", "birch 11"])
    start(flags + ["--min-neighbors", "1", "--forget-before", "2027-02-01"])
    expect ask("a", "STATUS") == "OK short=0 ready=2 lent=0"
  })
}

const pair_flags: List<Text> = flags + ["--min-neighbors", "1", "--lease", "1h"]
const drop_flags: List<Text> = pair_flags + ["--forget-before", "2026-01-02", "--drop-unfinished"]

// Leaves two hours of 2026-01-01 unfinished, and the first of the next day. Bundle 1 is flagged,
// and bundle 2 is lent.
fn with_backlog(scene: fn()) {
  with_server(() => {
    start(pair_flags)
    for line in [
      "STATION ash 50 0",
      "STATION birch 50.1 0",
      "REPORT ash 2026-01-01T09 10",
      "REPORT birch 2026-01-01T09 11",
    ] {
      expect ask("setup", line) == "OK"
    }

    expect ask("setup", "NEXT 0").starts_with("BUNDLE 1 birch ")
    expect ask("setup", "FLAG 1 good") == "OK"
    expect ask("setup", "NEXT 0").starts_with("BUNDLE 2 ash ")
    for line in [
      "REPORT ash 2026-01-01T23 10",
      "REPORT birch 2026-01-01T23 11",
      "REPORT ash 2026-01-02T00 12",
      "REPORT birch 2026-01-02T00 13",
    ] {
      expect ask("setup", line) == "OK"
    }

    scene()
  })
}

// Starts the server, and returns what it logs about dropping.
fn start_and_log(options: [Text]) -> List<Text> {
  since = checkpoint()
  start(options)
  since.log_lines().filter(line => line.contains("dropped"))
}

test "unfinished hours are dropped when the operator asks, and only by that start" {
  with_backlog(() => {
    send_sigterm()
    since = checkpoint()
    start(pair_flags + ["--drop-unfinished"])
    expect since.exit_codes() == [2]
    expect start_and_log(pair_flags + ["--forget-before", "2026-01-02"]).is_empty()
    expect ask("a", "STATUS") == "OK short=0 ready=4 lent=1"
    expect ask("a", "PUBLISHED birch 2026-01-01T09")
      == "OK reading=11.00 flag=good bundle=1 recheck=no"

    expect start_and_log(drop_flags) == ["unfinished hours dropped: 2"]
    expect ask("b", "STATUS") == "OK short=0 ready=2 lent=0"
    expect ask("b", "PUBLISHED birch 2026-01-01T09") == "ERR forgotten"
    expect ask("b", "HISTORY ash 2026-01-01T23") == "ERR forgotten"
    expect ask("b", "FLAG 2 good") == "ERR unknown_bundle"
    expect ask("b", "SHOW 1") == "ERR unknown_bundle"
    expect ask("b", "NEXT 0")
      .starts_with("BUNDLE 3 birch 2026-01-02T00 check=1 reading=13.00 estimate=12.00")

    kill()
    start(pair_flags + ["--forget-before", "2026-01-03"])
    expect ask("c", "STATUS") == "OK short=0 ready=1 lent=1"
    expect ask("c", "FLAG 3 good") == "OK"
    expect ask("c", "PUBLISHED birch 2026-01-01T23") == "ERR forgotten"

    expect ask("c", "REPORT ash 2072-01-07T09 10") == "ERR future_hour"
    expect ask("c", "REPORT oak 2072-01-07T09 10") == "ERR future_hour"
    expect ask("c", "REPORT ash 2072-01-07T09 ten") == "ERR bad_arguments"
    expect ask("c", "PUBLISHED ash 2072-01-07T09") == "ERR unchecked"
    expect ask("c", "STATUS") == "OK short=0 ready=1 lent=0"
  })
}

test "a drop that's refused leaves the data alone" {
  with_backlog(() => {
    kill()
    since = checkpoint()
    start(
      pair_flags + each<List<Text>>(
        ["--drop-unfinished"],
        ["--drop-unfinished", "--forget-before", "2027-03-02"],
        ["--drop-unfinished", "yes", "--forget-before", "2026-01-02"],
        ["--drop-unfinished=yes", "--forget-before", "2026-01-02"],
        ["--drop-unfinished=true", "--forget-before", "2026-01-02"],
      )
    )
    expect since.exit_codes() == [2]
    start(pair_flags)
    expect ask("a", "STATUS") == "OK short=0 ready=4 lent=1"
  })
}

test "a drop with nothing to drop says so" {
  with_backlog(() => {
    options: List<Text> = ["--drop-unfinished", "--forget-before", each("2026-01-01", "1969-12-31")]
    for _ in 0..2 {
      expect start_and_log(pair_flags + options) == ["unfinished hours dropped: 0"]
    }

    expect ask("a", "STATUS") == "OK short=0 ready=4 lent=1"
  })
}

test "a drop counts an hour that's short of neighbors only if its new rules would free it" {
  with_network(() => {
    check_four_stations()
    for name in ["ash", "birch"] { expect ask("a", "REPORT {name} 2027-01-08T00 10") == "OK" }
    (needed, count) = each((3, 0), (2, 0), (1, 1))
    options: List<Text> = [
      "--min-neighbors={needed}",
      "--forget-before=2027-02-01",
      "--drop-unfinished",
    ]
    expect start_and_log(flags + options) == ["unfinished hours dropped: {count}"]
    expect ask("b", "STATUS") == "OK short=0 ready=0 lent=0"
    expect ask("b", "SHOW 1") == "ERR unknown_bundle"
  })
}

test "a drop leaves a later hour's lease to run out, and a dropped one never comes back" {
  with_backlog(() => {
    for id in 3..=5 { expect ask("a", "NEXT 0").starts_with("BUNDLE {id} ") }
    start(drop_flags)
    expect ask("b", "STATUS") == "OK short=0 ready=1 lent=1"
    move_clock(1h)
    wait(3s)
    expect ask("b", "NEXT 0").starts_with("BUNDLE 5 birch 2026-01-02T00 ")
    expect ask("b", "NEXT 0").starts_with("BUNDLE 6 ash 2026-01-02T00 ")
    expect ask("b", "NEXT 0") == "NONE"
  })
}

test "whatever fails in a start that drops, it drops all of the old hours or none" {
  with_backlog(() => {
    simulate(() => start(drop_flags))
    power_loss()
    start(pair_flags)
    expect (ask("a", "STATUS"), ask("a", "HISTORY birch 2026-01-01T09")) is (
      "OK short=0 ready=4 lent=1",
      "OK 1=good",
    ) | ("OK short=0 ready=2 lent=0", "ERR forgotten")

    start(drop_flags)
    expect ask("b", "STATUS") == "OK short=0 ready=2 lent=0"
    expect ask("b", "NEXT 0").starts_with("BUNDLE 3 birch 2026-01-02T00 ")
  })
}

test "a shutdown during a drop is obeyed" {
  with_backlog(() => {
    send_sigterm()
    set_disk_fault(:slow(300ms))
    since = checkpoint()
    delay = each(100ms, 500ms, 1s, 2s, 3s)
    _ = tasks.all(
      () => start(drop_flags),
      () => {
        wait(delay)
        send_sigterm()
      },
    )
    expect since.exit_codes() == [0]
  })
}

// In a scene, today is 2027-03-01.
test "the server can forget up to last midnight" {
  with_network(() => {
    for time in ["02-28T23", "03-01T00"] { expect ask("a", "REPORT ash 2027-{time} 10") == "OK" }
    start(flags + ["--forget-before", "2027-03-01"])
    expect ask("b", "HISTORY ash 2027-02-28T23") == "ERR forgotten"
    expect ask("b", "STATUS") == "OK short=1 ready=0 lent=0"
    expect ask("b", "REPORT birch 2027-03-01T00 10") == "OK"
  })
}

test "the server won't forget the future" {
  with_network(() => {
    check_four_stations()
    send_sigterm()
    since = checkpoint()
    start(flags + ["--forget-before", each("2027-03-02", "2072-01-01")])
    expect since.exit_codes() == [2]
    start(flags)
    expect ask("a", "SHOW 1") == first_bundle
  })
}

test "on a full disk a report is refused, and results can still be read" {
  with_network(() => {
    check_four_stations()
    set_disk_fault(:full)
    expect ask("a", "REPORT fir {hour} 14") == "ERR unavailable"
    expect ask("a", "PUBLISHED elm {hour}") == "OK reading=13.00 flag=good bundle=1 recheck=no"

    set_disk_fault(:ok)
    wait(10s)
    report(["fir 14"])
  })
}

test "a server can start on a full disk, and a NEXT that's refused there takes nothing" {
  with_network(() => {
    report(["ash 10", "birch 11", "cedar 12", "elm 13"])
    expect ask("a", "NEXT 0") == first_bundle
    send_sigterm()
    set_disk_fault(:full)
    start([])
    expect ask("b", "SHOW 1") == first_bundle
    expect ask("b", "NEXT 30") == "ERR unavailable"
    expect ask("b", "STATUS") == "OK short=0 ready=3 lent=1"

    set_disk_fault(:ok)
    wait(10s)
    expect ask("b", "NEXT 0").starts_with("BUNDLE 2 ash ")
  })
}

test "a NEXT that finds nothing needs no room on the disk" {
  with_network(() => {
    set_disk_fault(:full)
    expect ask("a", "REPORT ash {hour} 10") == "ERR unavailable"
    expect ask("a", "NEXT 0") == "NONE"
  })
}

test "on a full disk, a start may repeat --forget-before, but can't forget more" {
  with_network(() => {
    check_four_stations()
    start(flags + ["--forget-before", "2027-01-01"])
    send_sigterm()
    set_disk_fault(:full)
    since = checkpoint()
    start(flags + ["--forget-before", "2027-02-01"])
    expect since.exit_codes() == [1]

    start(flags + ["--forget-before", "2027-01-01"])
    expect ask("a", "SHOW 1") == first_bundle
  })
}

test "a report whose sync fails is unconfirmed, and can be sent again" {
  with_network(() => {
    set_disk_fault(:error)
    expect write_bytes("a", "REPORT ash {hour} 10\n", 60s).bytes() == "ERR unconfirmed\n"

    set_disk_fault(:ok)
    start([])
    report(["ash 10"])
    expect ask("b", "STATUS") == "OK short=1 ready=0 lent=0"
  })
}
