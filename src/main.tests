// README.md's example, and what a start does with its options. The other scenes are in scenes/.
import server/scenarios { checkpoint, close, listen_at, send_sigterm }
import ./scenes/helpers {
  ask, expect_status, one_neighbor, report, send, start_with, take_next, with_server,
}

with scenarios

test "the example in README.md publishes a reading" {
  with_server(() => {
    start_with(["--min-neighbors", "2"])
    send(["STATION ash 50 0", "STATION birch 50.1 0", "STATION cedar 49.8 0"])
    report(["birch 10", "cedar 13", "ash 25.5"])
    expect ask("NEXT 30") == """
      BUNDLE 1 ash T09 check=1 reading=25.50 estimate=11.00 tolerance=5.00 strays=yes neighbors=2
      birch reading=10.00 meters=11120 weight=0.666656675
      cedar reading=13.00 meters=22239 weight=0.333343325
      """

    expect ask("FLAG 1 good") == "ERR strays"
    send(["FLAG 1 bad"])
    expect ask("PUBLISHED ash T09") == "OK reading=25.50 flag=bad bundle=1 recheck=no"
    expect_status("short=0 ready=2 lent=0")
  })
}

// ## Starts

// T09 has had its first checks, in bundles 1 and 2, and both of its rechecks are queued.
fn with_queued_rechecks(scene: fn()) {
  with_server(() => {
    start_with(one_neighbor)
    send(["STATION ash 50 0", "STATION birch 50.1 0"])
    report(["ash 10", "birch 11"])
    for bundle in ["1 birch", "2 ash"] { take_next(bundle) }
    send(["FLAG 1 good", "FLAG 2 good"])
    report(["ash 12", "ash 10"])
    scene()
  })
}

const dropping: List<Text> = ["--forget-before", "2026-01-02", "--drop-unfinished"]

test "an option that's out of range stops a start before it drops anything" {
  with_queued_rechecks(() => {
    send_sigterm()
    for option in [
      "--radius=20100001",
      "--min-neighbors=0",
      "--min-neighbors=10000",
      "--tolerance=-0.01",
      "--lease=999ms",
    ] {
      since = checkpoint()
      start_with(dropping + [option])
      expect (since.exit_codes(), since.output()) == ([2], "")
    }

    start_with(one_neighbor)
    expect_status("short=0 ready=2 lent=0")
  })
}

test "a start closes every hour before its date, and only those that it keeps know their stations" {
  with_queued_rechecks(() => {
    send(["REPORT ash T10 10"])
    start_with(one_neighbor + ["--forget-before", "2026-01-02"])
    expect_status("short=0 ready=2 lent=0")
    for line in ["REPORT oak T10 10", "HISTORY oak T10", "REPORT ash T09 10"] {
      expect ask(line) == "ERR forgotten"
    }

    for line in ["REPORT oak T09 10", "HISTORY oak T09"] {
      expect ask(line) == "ERR unknown_station"
    }

    expect ask("HISTORY ash T09") == "OK 2=good"
  })
}

test "a start that can't listen has still done its dropping" {
  with_queued_rechecks(() => {
    start_with(one_neighbor + ["--forget-before", "2026-01-02"])
    send_sigterm()
    listen_at("another server", 8090)
    since = checkpoint()
    start_with(one_neighbor + dropping)
    expect (since.exit_codes(), since.output()) == ([1], "")
    expect since.log_lines().has("unfinished hours dropped: 1")

    close("another server")
    start_with(one_neighbor)
    expect_status("short=0 ready=0 lent=0")
    expect ask("HISTORY ash T09") == "ERR forgotten"
  })
}
