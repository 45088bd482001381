// These tests run the real main on a simulated network, disk and clock.
import tasks
import time
import server/scenarios {
  checkpoint, close, kill, move_clock, power_loss, send_sigterm, set_disk_fault, start, wait,
  write_bytes,
}

with scenarios

const flags: List<Text> = ["--listen", "127.0.0.1:8090", "--data", "data"]
const hour = "2027-01-07T09"

fn with_server(scene: fn()) { scenarios.run(main, settings: flags, scene) }

// The first five stations are within 50 km of each other, and `far` has no neighbors.
fn with_network(scene: fn()) {
  with_server(() => {
    for station in ["ash 50", "birch 50.1", "cedar 49.9", "elm 50.2", "fir 49.8", "far 52"] {
      expect ask("setup", "STATION {station} 0") == "OK"
    }

    scene()
  })
}

// Sends a line on the named connection, and returns what arrives within a second.
fn ask(connection: Str, line: Str) -> Text {
  write_bytes(connection, "{line}\n", 1s).bytes().utf8_lossy().trim_suffix("\n")
}

fn receive(connection: Str) -> Text {
  write_bytes(connection, "", 1s).bytes().utf8_lossy().trim_suffix("\n")
}

// Each report is a name and a reading, as in "ash 10". The connection is closed afterward, so that
// this still works after a restart.
fn report(reports: [Str]) {
  for each_report in reports {
    (name, reading) = each_report.cut(' ')
    expect ask("stations", "REPORT {name} {hour} {reading else ""}") == "OK"
  }

  close("stations")
}

// A power loss leaves the log to be replayed, and SIGTERM leaves a snapshot.
fn restart(is_clean: Bool) {
  if is_clean { send_sigterm() } else { power_loss() }
  start([])
}

test "a station outlasts a restart" {
  with_server(() => {
    expect ask("before", "STATION ash 50 0") == "OK"
    restart(is_clean: each(true, false))
    expect ask("after", "STATION ash 51 0") == "ERR name_taken"
    expect ask("after", "STATION ash 50.0 0.0") == "OK"
  })
}

test "of the clients that ask for one name at once, only one gets it" {
  with_server(() => {
    replies = simulate(only: [], () => tasks.map_index(3, i => ask("c{i}", "STATION ash {i} 0")))
    expect replies.sorted() == ["ERR name_taken", "ERR name_taken", "OK"]
  })
}

fn set_clock(to: Str) {
  move_clock((time.parse(to) else panic("{to} isn't a time")) - Clock.now())
}

const first_bundle = """
  BUNDLE 1 elm 2027-01-07T09 check=1 reading=13.00 estimate=10.91 tolerance=5.00 strays=no neighbors=3
  ash reading=10.00 meters=22239 weight=0.272734704
  birch reading=11.00 meters=11120 weight=0.545444886
  cedar reading=12.00 meters=33359 weight=0.181820410
  """

// Has four stations report, and flags their bundles as good. Bundle 1 is elm's.
fn check_four_stations() {
  report(["ash 10", "birch 11", "cedar 12", "elm 13"])
  for id in 1..=4 {
    expect ask("first", "NEXT 0").starts_with("BUNDLE {id} ")
    expect ask("first", "FLAG {id} good") == "OK"
  }
}

test "a forgotten hour stays closed, and its ids aren't used again" {
  with_network(() => {
    check_four_stations()
    report(["far 0"])
    for name in ["ash", "birch", "cedar", "elm"] {
      expect ask("a", "REPORT {name} 2027-01-08T00 10") == "OK"
    }

    start(flags + ["--forget-before", "2027-01-08"])
    if each(true, false) { power_loss() }
    start(flags)
    expect ask("b", "SHOW 1") == "ERR unknown_bundle"
    expect ask("b", "PUBLISHED elm {hour}") == "ERR forgotten"
    expect ask("b", "REPORT elm {hour} 13") == "ERR forgotten"
    expect ask("b", "STATUS") == "OK short=0 ready=4 lent=0"
    expect ask("b", "NEXT 0").starts_with("BUNDLE 5 elm 2027-01-08T00 ")
  })
}

test "an hour isn't forgotten until the workers have finished it" {
  with_network(() => {
    report(["ash 10", "birch 11", "cedar 12", "elm 13"])
    start(flags + ["--forget-before", "2027-02-01"])
    expect ask("a", "REPORT fir {hour} 14") == "ERR forgotten"
    for id in 1..=4 { expect ask("a", "NEXT 0").starts_with("BUNDLE {id} ") }

    start([])
    for id in 1..=4 { expect ask("b", "FLAG {id} good") == "OK" }
    expect ask("b", "SHOW 1") == first_bundle

    start([])
    expect ask("c", "HISTORY elm {hour}") == "ERR forgotten"
  })
}

test "a reading that new rules free isn't forgotten by the same start" {
  with_network(() => {
    report(["ash 10", "birch 11"])
    start(flags + ["--min-neighbors", "1", "--forget-before", "2027-02-01"])
    expect ask("a", "STATUS") == "OK short=0 ready=2 lent=0"
  })
}

const pair_flags: List<Text> = flags + ["--min-neighbors", "1", "--lease", "1h"]
const drop_flags: List<Text> = pair_flags + ["--forget-before", "2026-01-02", "--drop-unfinished"]

// Leaves two hours of 2026-01-01 unfinished, and the first of the next day. Bundle 1 is flagged,
// and bundle 2 is lent.
fn with_backlog(scene: fn()) {
  with_server(() => {
    start(pair_flags)
    for line in [
      "STATION ash 50 0",
      "STATION birch 50.1 0",
      "REPORT ash 2026-01-01T09 10",
      "REPORT birch 2026-01-01T09 11",
    ] {
      expect ask("setup", line) == "OK"
    }

    expect ask("setup", "NEXT 0").starts_with("BUNDLE 1 birch ")
    expect ask("setup", "FLAG 1 good") == "OK"
    expect ask("setup", "NEXT 0").starts_with("BUNDLE 2 ash ")
    for line in [
      "REPORT ash 2026-01-01T23 10",
      "REPORT birch 2026-01-01T23 11",
      "REPORT ash 2026-01-02T00 12",
      "REPORT birch 2026-01-02T00 13",
    ] {
      expect ask("setup", line) == "OK"
    }

    scene()
  })
}

// Starts the server, and returns what it logs about dropping.
fn start_and_log(options: [Text]) -> List<Text> {
  since = checkpoint()
  start(options)
  since.log_lines().filter(line => line.contains("dropped"))
}

test "unfinished hours are dropped when the operator asks, and only by that start" {
  with_backlog(() => {
    send_sigterm()
    since = checkpoint()
    start(pair_flags + ["--drop-unfinished"])
    expect since.exit_codes() == [2]
    expect start_and_log(pair_flags + ["--forget-before", "2026-01-02"]).is_empty()
    expect ask("a", "STATUS") == "OK short=0 ready=4 lent=1"
    expect ask("a", "PUBLISHED birch 2026-01-01T09")
      == "OK reading=11.00 flag=good bundle=1 recheck=no"

    expect start_and_log(drop_flags) == ["unfinished hours dropped: 2"]
    expect ask("b", "STATUS") == "OK short=0 ready=2 lent=0"
    expect ask("b", "PUBLISHED birch 2026-01-01T09") == "ERR forgotten"
    expect ask("b", "HISTORY ash 2026-01-01T23") == "ERR forgotten"
    expect ask("b", "FLAG 2 good") == "ERR unknown_bundle"
    expect ask("b", "SHOW 1") == "ERR unknown_bundle"
    expect ask("b", "NEXT 0")
      .starts_with("BUNDLE 3 birch 2026-01-02T00 check=1 reading=13.00 estimate=12.00")

    kill()
    start(pair_flags + ["--forget-before", "2026-01-03"])
    expect ask("c", "STATUS") == "OK short=0 ready=1 lent=1"
    expect ask("c", "FLAG 3 good") == "OK"
    expect ask("c", "PUBLISHED birch 2026-01-01T23") == "ERR forgotten"

    expect ask("c", "REPORT ash 2072-01-07T09 10") == "ERR future_hour"
    expect ask("c", "REPORT oak 2072-01-07T09 10") == "ERR future_hour"
    expect ask("c", "REPORT ash 2072-01-07T09 ten") == "ERR bad_arguments"
    expect ask("c", "PUBLISHED ash 2072-01-07T09") == "ERR unchecked"
    expect ask("c", "STATUS") == "OK short=0 ready=1 lent=0"
  })
}

test "a drop that's refused leaves the data alone" {
  with_backlog(() => {
    kill()
    since = checkpoint()
    start(
      pair_flags + each<List<Text>>(
        ["--drop-unfinished"],
        ["--drop-unfinished", "--forget-before", "2027-03-02"],
        ["--drop-unfinished", "yes", "--forget-before", "2026-01-02"],
        ["--drop-unfinished=yes", "--forget-before", "2026-01-02"],
        ["--drop-unfinished=true", "--forget-before", "2026-01-02"],
      )
    )
    expect since.exit_codes() == [2]
    start(pair_flags)
    expect ask("a", "STATUS") == "OK short=0 ready=4 lent=1"
  })
}

test "a drop with nothing to drop says so" {
  with_backlog(() => {
    options: List<Text> = ["--drop-unfinished", "--forget-before", each("2026-01-01", "1969-12-31")]
    for _ in 0..2 {
      expect start_and_log(pair_flags + options) == ["unfinished hours dropped: 0"]
    }

    expect ask("a", "STATUS") == "OK short=0 ready=4 lent=1"
  })
}

test "a drop counts an hour that's short of neighbors only if its new rules would free it" {
  with_network(() => {
    check_four_stations()
    for name in ["ash", "birch"] { expect ask("a", "REPORT {name} 2027-01-08T00 10") == "OK" }
    (needed, count) = each((3, 0), (2, 0), (1, 1))
    options: List<Text> = [
      "--min-neighbors={needed}",
      "--forget-before=2027-02-01",
      "--drop-unfinished",
    ]
    expect start_and_log(flags + options) == ["unfinished hours dropped: {count}"]
    expect ask("b", "STATUS") == "OK short=0 ready=0 lent=0"
    expect ask("b", "SHOW 1") == "ERR unknown_bundle"
  })
}

test "a drop leaves a later hour's lease to run out, and a dropped one never comes back" {
  with_backlog(() => {
    for id in 3..=5 { expect ask("a", "NEXT 0").starts_with("BUNDLE {id} ") }
    start(drop_flags)
    expect ask("b", "STATUS") == "OK short=0 ready=1 lent=1"
    move_clock(1h)
    wait(3s)
    expect ask("b", "NEXT 0").starts_with("BUNDLE 5 birch 2026-01-02T00 ")
    expect ask("b", "NEXT 0").starts_with("BUNDLE 6 ash 2026-01-02T00 ")
    expect ask("b", "NEXT 0") == "NONE"
  })
}

test "whatever fails in a start that drops, it drops all of the old hours or none" {
  with_backlog(() => {
    simulate(() => start(drop_flags))
    power_loss()
    start(pair_flags)
    expect (ask("a", "STATUS"), ask("a", "HISTORY birch 2026-01-01T09")) is (
      "OK short=0 ready=4 lent=1",
      "OK 1=good",
    ) | ("OK short=0 ready=2 lent=0", "ERR forgotten")

    start(drop_flags)
    expect ask("b", "STATUS") == "OK short=0 ready=2 lent=0"
    expect ask("b", "NEXT 0").starts_with("BUNDLE 3 birch 2026-01-02T00 ")
  })
}

test "a shutdown during a drop is obeyed" {
  with_backlog(() => {
    send_sigterm()
    set_disk_fault(:slow(300ms))
    since = checkpoint()
    delay = each(100ms, 500ms, 1s, 2s, 3s)
    _ = tasks.all(
      () => start(drop_flags),
      () => {
        wait(delay)
        send_sigterm()
      },
    )
    expect since.exit_codes() == [0]
  })
}

// In a scene, today is 2027-03-01.
test "the server can forget up to last midnight" {
  with_network(() => {
    for time in ["02-28T23", "03-01T00"] { expect ask("a", "REPORT ash 2027-{time} 10") == "OK" }
    start(flags + ["--forget-before", "2027-03-01"])
    expect ask("b", "HISTORY ash 2027-02-28T23") == "ERR forgotten"
    expect ask("b", "STATUS") == "OK short=1 ready=0 lent=0"
    expect ask("b", "REPORT birch 2027-03-01T00 10") == "OK"
  })
}

test "the server won't forget the future" {
  with_network(() => {
    check_four_stations()
    send_sigterm()
    since = checkpoint()
    start(flags + ["--forget-before", each("2027-03-02", "2072-01-01")])
    expect since.exit_codes() == [2]
    start(flags)
    expect ask("a", "SHOW 1") == first_bundle
  })
}

test "on a full disk a report is refused, and results can still be read" {
  with_network(() => {
    check_four_stations()
    set_disk_fault(:full)
    expect ask("a", "REPORT fir {hour} 14") == "ERR unavailable"
    expect ask("a", "PUBLISHED elm {hour}") == "OK reading=13.00 flag=good bundle=1 recheck=no"

    set_disk_fault(:ok)
    wait(10s)
    report(["fir 14"])
  })
}

test "a server can start on a full disk, and a NEXT that's refused there takes nothing" {
  with_network(() => {
    report(["ash 10", "birch 11", "cedar 12", "elm 13"])
    expect ask("a", "NEXT 0") == first_bundle
    send_sigterm()
    set_disk_fault(:full)
    start([])
    expect ask("b", "SHOW 1") == first_bundle
    expect ask("b", "NEXT 30") == "ERR unavailable"
    expect ask("b", "STATUS") == "OK short=0 ready=3 lent=1"

    set_disk_fault(:ok)
    wait(10s)
    expect ask("b", "NEXT 0").starts_with("BUNDLE 2 ash ")
  })
}

test "a NEXT that finds nothing needs no room on the disk" {
  with_network(() => {
    set_disk_fault(:full)
    expect ask("a", "REPORT ash {hour} 10") == "ERR unavailable"
    expect ask("a", "NEXT 0") == "NONE"
  })
}

test "on a full disk, a start may repeat --forget-before, but can't forget more" {
  with_network(() => {
    check_four_stations()
    start(flags + ["--forget-before", "2027-01-01"])
    send_sigterm()
    set_disk_fault(:full)
    since = checkpoint()
    start(flags + ["--forget-before", "2027-02-01"])
    expect since.exit_codes() == [1]

    start(flags + ["--forget-before", "2027-01-01"])
    expect ask("a", "SHOW 1") == first_bundle
  })
}

test "a report whose sync fails is unconfirmed, and can be sent again" {
  with_network(() => {
    set_disk_fault(:error)
    expect write_bytes("a", "REPORT ash {hour} 10\n", 60s).bytes() == "ERR unconfirmed\n"

    set_disk_fault(:ok)
    start([])
    report(["ash 10"])
    expect ask("b", "STATUS") == "OK short=1 ready=0 lent=0"
  })
}

// ## The reject list

// Here T09 stands for 2026-01-01T09, in the line and in its reply. Each line has its own
// connection, so that this still works after a restart.
fn reply_to(line: Str) -> Text {
  reply = ask("operator", line.replace(" T", " 2026-01-01T"))
  close("operator")
  reply.replace("2026-01-01T", "T")
}

fn send(lines: [Str]) {
  for line in lines { expect reply_to(line) == "OK" }
}

test "spans are joined and split, are listed in order, and outlast a restart" {
  with_network(() => {
    expect reply_to("EXCLUDED") == "OK"
    send(["EXCLUDE far T09 T09", "EXCLUDE elm T05 T06", "INCLUDE elm T00", "INCLUDE fir T00"])
    send(["EXCLUDE birch T20", "INCLUDE birch T22 2026-01-02T02", "EXCLUDE birch T18 T19"])
    send(["EXCLUDE birch T15 T16", "EXCLUDE birch T15 T16"])

    restart(is_clean: each(true, false))
    expect reply_to("EXCLUDED birch") == "OK T15..T16 T18..T21 2026-01-02T03.."
    expect reply_to("EXCLUDED far") == "OK T09..T09"
    expect reply_to("EXCLUDED elm") == "OK"
    expect reply_to("EXCLUDED") == "OK birch far"
  })
}

test "an exclusion or an inclusion gets the first refusal that applies, and changes nothing" {
  with_network(() => {
    verb = each("EXCLUDE", "INCLUDE")
    send(["EXCLUDE ash 2026-01-02T05 2026-01-02T06"])
    start(flags + ["--forget-before", "2026-01-02"])
    set_clock("2027-01-07T09:30:00Z")
    for (arguments, refusal) in [
      ("oak 2072-01-07T09 T09", "bad_arguments"),
      ("oak T09 2027-01-07T11", "future_hour"),
      ("oak 2027-01-07T11", "future_hour"),
      ("ash 2026-01-02T00 9999-12-31T23", "future_hour"),
      ("oak T09", "unknown_station"),
      ("ash T23", "forgotten"),
    ] {
      expect reply_to("{verb} {arguments}") == "ERR {refusal}"
    }

    expect reply_to("EXCLUDED oak") == "ERR unknown_station"
    send(["{verb} birch 2026-01-02T00 2027-01-07T10", "{verb} birch 2027-01-07T10"])

    set_disk_fault(:full)
    expect reply_to("{verb} ash 2026-01-02T00") == "ERR unavailable"
    expect reply_to("EXCLUDED ash") == "OK 2026-01-02T05..2026-01-02T06"
  })
}

test "the list leaves out the hours that are closed" {
  with_network(() => {
    send(["EXCLUDE ash T09 T23", "EXCLUDE birch T09 2026-01-02T00", "EXCLUDE elm T09"])
    start(flags + ["--forget-before", "2026-01-02"] + each<List<Text>>([], ["--drop-unfinished"]))
    start(flags)
    expect reply_to("EXCLUDED") == "OK birch elm"
    expect reply_to("EXCLUDED ash") == "OK"
    expect reply_to("EXCLUDED birch") == "OK 2026-01-02T00..2026-01-02T00"
    expect reply_to("EXCLUDED elm") == "OK 2026-01-02T00.."
  })
}

const trio_flags: List<Text> = flags + ["--min-neighbors", "2", "--lease", "1h"]

// Takes a bundle that begins as given, and returns all of it.
fn take_next(beginning: Str) -> Text {
  bundle = reply_to("NEXT 0")
  expect bundle.starts_with("BUNDLE {beginning} ")
  bundle
}

fn expect_status(counts: Str) { expect reply_to("STATUS") == "OK {counts}" }

// Dale is stuck at 85, so all four readings stray. Bundle 3 is still with its worker.
fn with_broken_sensor(scene: fn()) {
  with_server(() => {
    start(trio_flags)
    for place in ["ash 50", "birch 50.1", "cedar 49.9", "dale 50.2"] { send(["STATION {place} 0"]) }
    send(["REPORT ash T09 10", "REPORT birch T09 11", "REPORT cedar T09 12", "REPORT dale T09 85"])
    for bundle in ["1 cedar", "2 ash", "3 birch", "4 dale"] {
      expect take_next(bundle).contains(" strays=yes ")
    }

    send(["FLAG 1 bad", "FLAG 2 bad", "FLAG 4 bad"])
    scene()
  })
}

fn exclude_the_broken_sensor() {
  before = reply_to("SHOW 2")
  send(["EXCLUDE dale T09"])
  expect_status("short=0 ready=3 lent=1")
  expect reply_to("PUBLISHED ash T09") == "OK reading=10.00 flag=bad bundle=2 recheck=yes"
  expect reply_to("PUBLISHED dale T09") == "OK reading=85.00 flag=bad bundle=4 recheck=no"
  expect reply_to("SHOW 2") == before
  expect reply_to("FLAG 3 good") == "ERR strays"
  send(["FLAG 3 bad"])
  for bundle in [
    "5 ash T09 check=2 reading=10.00 estimate=11.50",
    "6 birch T09 check=2 reading=11.00 estimate=10.67",
    "7 cedar T09 check=2 reading=12.00 estimate=10.33",
  ] {
    expect take_next(bundle).contains(" strays=no neighbors=2\n")
  }

  send(["FLAG 5 good", "FLAG 6 good", "FLAG 7 good", "EXCLUDE dale T09"])
  expect_status("short=0 ready=0 lent=0")
}

fn report_while_excluded() {
  send(["REPORT dale T09 86"])
  expect_status("short=0 ready=1 lent=0")
  _ = take_next("8 dale T09 check=2 reading=86.00 estimate=10.91")
  send(["FLAG 8 bad", "REPORT dale T10 11", "REPORT ash T10 10", "REPORT birch T10 11"])
  expect_status("short=2 ready=1 lent=0")
  _ = take_next("9 dale T10 check=1 reading=11.00 estimate=10.67")
  send(["FLAG 9 good"])
}

fn leave_rechecks_short() {
  send(["EXCLUDE cedar T09 T09"])
  expect_status("short=4 ready=1 lent=0")
  expect reply_to("PUBLISHED ash T09") == "OK reading=10.00 flag=good bundle=5 recheck=yes"
  _ = take_next("10 dale T09 check=3 reading=86.00 estimate=10.67")
  send(["FLAG 10 bad"])
  expect reply_to("NEXT 0") == "NONE"
}

fn include_again() {
  expect ask("worker", "NEXT 5") == ""
  send(["INCLUDE dale T10"])
  expect receive("worker") == """
    BUNDLE 11 ash 2026-01-01T10 check=1 reading=10.00 estimate=11.00 tolerance=5.00 strays=no neighbors=2
    birch reading=11.00 meters=11120 weight=0.666656675
    dale reading=11.00 meters=22239 weight=0.333343325
    """

  send(["INCLUDE cedar T00"])
  expect_status("short=0 ready=4 lent=1")
  _ = take_next("12 birch T10 check=1 reading=11.00 estimate=10.50")
  _ = take_next("13 ash T09 check=3 reading=10.00 estimate=11.50")
  _ = take_next("14 birch T09 check=3 reading=11.00 estimate=10.67")
  _ = take_next("15 dale T09 check=4 reading=86.00 estimate=10.91")
  send(["FLAG 11 good", "FLAG 12 good", "FLAG 13 good", "FLAG 14 good", "FLAG 15 bad"])
  expect reply_to("EXCLUDED") == "OK dale"
  expect reply_to("EXCLUDED dale") == "OK T09..T09"
  expect reply_to("EXCLUDED cedar") == "OK"
}

fn keep_spans_through_a_kill() {
  send(["EXCLUDE birch T20", "INCLUDE birch T22 2026-01-02T02", "EXCLUDE birch T18 T19"])
  kill()
  start([])
  expect reply_to("EXCLUDED birch") == "OK T18..T21 2026-01-02T03.."
  expect reply_to("EXCLUDED") == "OK birch dale"
  expect_status("short=0 ready=0 lent=0")
}

fn refuse_on_one_connection() {
  expect ask("a", "EXCLUDE ash") == "ERR bad_arguments"
  expect ask("a", "EXCLUDE oak 2026-01-01T09 2026-01-01T08") == "ERR bad_arguments"
  expect ask("a", "EXCLUDE oak 2026-01-01T09 2072-01-07T09") == "ERR future_hour"
  expect ask("a", "INCLUDE oak 2026-01-01T09") == "ERR unknown_station"
  expect ask("a", "EXCLUDED oak") == "ERR unknown_station"
  expect ask("a", "EXCLUDED") == "OK birch dale"
}

fn hold_in_a_closed_hour() {
  send(["EXCLUDE dale T23 2026-01-02T05"])
  send(["REPORT dale T23 85", "REPORT ash T23 10", "REPORT birch T23 11", "REPORT cedar T23 12"])
  start(trio_flags + ["--forget-before", "2026-01-02"])
  expect reply_to("EXCLUDED dale") == "OK 2026-01-02T00..2026-01-02T05"
  expect reply_to("INCLUDE dale T23") == "ERR forgotten"
  expect_status("short=0 ready=4 lent=0")
  _ = take_next("16 dale T23 check=1 reading=85.00 estimate=10.91")
  _ = take_next("17 cedar T23 check=1 reading=12.00 estimate=10.33")
  _ = take_next("18 ash T23 check=1 reading=10.00 estimate=11.50")
  _ = take_next("19 birch T23 check=1 reading=11.00 estimate=10.67")
}

fn pause(how: Str) {
  if how != "none" { restart(is_clean: how == "shutdown") }
}

test "a broken sensor is excluded and included again, with or without restarts along the way" {
  with_broken_sensor(() => {
    how = each("none", "shutdown", "power loss")
    exclude_the_broken_sensor()
    pause(how)
    report_while_excluded()
    pause(how)
    leave_rechecks_short()
    pause(how)
    include_again()
    keep_spans_through_a_kill()
    refuse_on_one_connection()
    hold_in_a_closed_hour()
  })
}

test "an exclusion rechecks a result that used it, even once the radius no longer reaches it" {
  with_server(() => {
    start(pair_flags)
    send(["STATION ash 50 0", "STATION birch 50.1 0", "STATION dale 50.4 0"])
    send(["REPORT ash T09 10", "REPORT birch T09 11", "REPORT dale T09 85"])
    for bundle in ["1 birch", "2 ash", "3 dale"] { _ = take_next(bundle) }
    send(["FLAG 1 suspect", "FLAG 2 suspect", "FLAG 3 suspect"])

    start(pair_flags + ["--radius", "20000"])
    send(["EXCLUDE dale T09 T09"])
    expect_status("short=0 ready=2 lent=0")
    _ = take_next("4 ash T09 check=2 reading=10.00 estimate=11.00")
  })
}

test "a recheck that an exclusion leaves short stays so through corrections, until it has enough" {
  with_broken_sensor(() => {
    send(["FLAG 3 bad", "EXCLUDE dale T09", "EXCLUDE cedar T09"])
    expect_status("short=2 ready=2 lent=0")
    send(["REPORT ash T09 9", "REPORT birch T09 9", "REPORT cedar T09 9"])
    expect_status("short=2 ready=2 lent=0")
    expect reply_to("PUBLISHED ash T09") == "OK reading=10.00 flag=bad bundle=2 recheck=yes"

    // Those two have lost their places.
    start(pair_flags)
    expect_status("short=0 ready=4 lent=0")
    _ = take_next("5 cedar")
    _ = take_next("6 dale")
  })
}

test "an hour that has had no exclusion still queues a recheck without counting its neighbors" {
  with_broken_sensor(() => {
    send(["FLAG 3 bad", "EXCLUDE dale T10", "REPORT dale T10 85"])
    start(flags + ["--min-neighbors", "4"])
    for reading in [1, 2] {
      send(["REPORT ash T09 {reading}"])
      expect_status("short=1 ready=4 lent=0")
      expect reply_to("NEXT 0") == "NONE"
      expect_status("short=5 ready=0 lent=0")
    }
  })
}

test "a bundle that's out when its neighbor is excluded is offered again, and isn't the last word" {
  with_broken_sensor(() => {
    lent = reply_to("SHOW 3")
    send(["EXCLUDE dale T09"])
    move_clock(1h)
    wait(3s)
    expect reply_to("NEXT 0") == lent
    send(["FLAG 3 bad"])
    expect reply_to("PUBLISHED birch T09") == "OK reading=11.00 flag=bad bundle=3 recheck=yes"
  })
}

// ## Renaming

// Birch's name was mistyped. All three stations are ready for a worker.
fn with_mistyped_name(scene: fn()) {
  with_server(() => {
    start(trio_flags)
    send(["STATION ash 50 0", "STATION brich 50.1 0", "STATION cedar 49.9 0"])
    send(["REPORT ash T09 10", "REPORT brich T09 11", "REPORT cedar T09 12"])
    scene()
  })
}

fn correct_the_name() {
  send(["RENAME brich birch"])
  expect_status("short=0 ready=3 lent=0")
  expect reply_to("NEXT 0") == """
    BUNDLE 1 cedar T09 check=1 reading=12.00 estimate=10.33 tolerance=5.00 strays=no neighbors=2
    ash reading=10.00 meters=11120 weight=0.666656675
    birch reading=11.00 meters=22239 weight=0.333343325
    """

  _ = take_next("2 ash T09 check=1 reading=10.00 estimate=11.50")
  _ = take_next("3 birch T09 check=1 reading=11.00 estimate=10.67")
  send(["FLAG 1 good", "FLAG 2 good", "FLAG 3 good"])
}

fn use_the_former_name() {
  for line in ["REPORT brich T10 11", "PUBLISHED brich T09", "EXCLUDE brich T10"] {
    expect reply_to(line) == "ERR unknown_station"
  }

  for line in ["HISTORY brich T09", "INCLUDE brich T10", "EXCLUDED brich"] {
    expect reply_to(line) == "ERR unknown_station"
  }

  expect reply_to("STATION brich 50.1 0") == "ERR name_taken"
  send(["STATION birch 50.1 0", "RENAME brich birch", "RENAME birch birch"])
  expect_status("short=0 ready=0 lent=0")
}

fn refuse_renames_on_one_connection() {
  for (names, refusal) in [
    ("ash", "bad_arguments"),
    ("oak a.b", "bad_arguments"),
    ("oak ash", "unknown_station"),
    ("brich beech", "unknown_station"),
    ("brich brich", "unknown_station"),
    ("ash cedar", "name_taken"),
    ("ash brich", "name_taken"),
  ] {
    expect ask("a", "RENAME {names}") == "ERR {refusal}"
  }
}

fn keep_the_record_through_a_kill() {
  send(["EXCLUDE cedar T10", "EXCLUDE ash T11 T12", "RENAME ash yew"])
  kill()
  start([])
  expect reply_to("EXCLUDED") == "OK yew cedar"
  expect reply_to("EXCLUDED yew") == "OK T11..T12"
  expect reply_to("PUBLISHED yew T09") == "OK reading=10.00 flag=good bundle=2 recheck=no"
  expect reply_to("HISTORY yew T09") == "OK 2=good"
}

// The station that a bundle is for, and then its neighbors.
fn names_in(bundle: Str) -> List<Text> {
  lines = bundle.lines().map(line => line.words().map(word => Text(word)))
  [lines[0][2]] + lines[1..].map(words => words[0])
}

fn recheck_and_take_a_name_back() {
  send(["REPORT yew T09 10"])
  expect_status("short=0 ready=0 lent=0")
  send(["REPORT yew T09 10.5"])
  expect_status("short=0 ready=3 lent=0")
  _ = take_next("4 yew T09 check=2 reading=10.50 estimate=11.50")
  send(["FLAG 4 good", "RENAME birch brich"])
  expect names_in(take_next("5 brich T09 check=2 reading=11.00 estimate=11.00"))
    == ["brich", "yew", "cedar"]
  send(["FLAG 5 good"])
}

fn keep_names_through_a_drop() {
  start(trio_flags + ["--forget-before", "2026-01-02", "--drop-unfinished"])
  expect reply_to("STATION ash 51 0") == "ERR name_taken"
  expect reply_to("RENAME cedar birch") == "ERR name_taken"
  send(["RENAME yew elm", "RENAME ash elm"])
  expect reply_to("RENAME ash yew") == "ERR unknown_station"
}

test "stations are renamed and keep their records, with or without restarts along the way" {
  with_mistyped_name(() => {
    how = each("none", "shutdown", "power loss")
    correct_the_name()
    pause(how)
    use_the_former_name()
    refuse_renames_on_one_connection()
    keep_the_record_through_a_kill()
    pause(how)
    recheck_and_take_a_name_back()
    pause(how)
    keep_names_through_a_drop()
  })
}

test "a bundle keeps the names that it was released with, even when it's offered again" {
  with_mistyped_name(() => {
    first = take_next("1 cedar")
    send(["RENAME brich beech", "RENAME beech birch", "RENAME cedar yew"])
    second = take_next("2 ash")
    send(["RENAME birch brich", "RENAME ash elm"])
    third = take_next("3 brich")
    send(["RENAME brich birch"])
    expect names_in(first) == ["cedar", "ash", "brich"]
    expect names_in(second) == ["ash", "birch", "yew"]
    expect names_in(third) == ["brich", "elm", "yew"]
    expect_status("short=0 ready=0 lent=3")

    pause(each("none", "shutdown", "power loss"))
    move_clock(1h)
    wait(3s)
    for at, bundle in [first, second, third] {
      expect reply_to("SHOW {at + 1}") == bundle
      expect reply_to("NEXT 0") == bundle
    }
  })
}

test "of the renames and the registration that want one name at once, only one gets it" {
  with_mistyped_name(() => {
    lines = ["RENAME ash oak", "RENAME brich oak", "STATION oak 51 0"]
    replies = simulate(only: [], () => tasks.map_index(3, i => ask("c{i}", lines[i])))
    expect replies.sorted() == ["ERR name_taken", "ERR name_taken", "OK"]
    expect replies.find("OK") is some(winner)
      and reply_to("STATION oak {["50", "50.1", "51"][winner]} 0") == "OK"
  })
}

test "of the clients that rename one station at once, those that chose the first name hear OK" {
  with_mistyped_name(() => {
    names = ["birch", "birch", "beech"]
    replies =
      simulate(only: [], () => tasks.map_index(3, i => ask("c{i}", "RENAME brich {names[i]}")))
    winner = names_in(take_next("1 cedar"))[2]
    expect names.has(winner)
    expect replies
      == names.map(name => Text(if name == winner { "OK" } else { "ERR unknown_station" }))
  })
}

test "a rename wakes no worker, and one that's refused on a full disk changes nothing" {
  with_network(() => {
    report(["ash 10", "birch 11", "cedar 12"])
    expect ask("worker", "NEXT 60") == ""
    send(["RENAME ash yew"])
    set_disk_fault(:full)
    expect reply_to("RENAME birch oak") == "ERR unavailable"
    set_disk_fault(:ok)
    wait(10s)
    expect receive("worker") == ""

    send(["STATION oak 53 0"])
    report(["elm 13"])
    expect names_in(receive("worker")) == ["elm", "yew", "birch", "cedar"]
  })
}
