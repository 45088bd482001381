// Starts with --forget-before, and with --drop-unfinished.
import tasks
import server/scenarios {
  checkpoint, kill, move_clock, power_loss, send_sigterm, set_disk_fault, wait,
}
import ./helpers {
  ask, check_four_stations, expect_status, first_bundle, one_neighbor, report, report_four_stations,
  send, start_again, start_with, take_next, with_network, with_server,
}

with scenarios

// ## Forgetting what is finished

test "a forgotten hour stays closed, and its ids aren't used again" {
  with_network(() => {
    check_four_stations()
    report(["far 0"])
    for name in ["ash", "birch", "cedar", "elm"] { send(["REPORT {name} 2026-01-02T00 10"]) }

    start_with(["--forget-before", "2026-01-02"])
    if each(true, false) { power_loss() }
    start_with([])
    expect ask("SHOW 1") == "ERR unknown_bundle"
    expect ask("PUBLISHED elm T09") == "ERR forgotten"
    expect ask("REPORT elm T09 13") == "ERR forgotten"
    expect_status("short=0 ready=4 lent=0")
    take_next("5 elm 2026-01-02T00")
  })
}

test "an hour isn't forgotten until the workers have finished it" {
  with_network(() => {
    report_four_stations()
    start_with(["--forget-before", "2026-01-02"])
    expect ask("REPORT fir T09 14") == "ERR forgotten"
    for id in 1..=4 { take_next("{id}") }

    start_again()
    for id in 1..=4 { send(["FLAG {id} good"]) }
    expect ask("SHOW 1") == first_bundle

    start_again()
    expect ask("HISTORY elm T09") == "ERR forgotten"
  })
}

test "a reading that new rules free isn't forgotten by the same start" {
  with_network(() => {
    report(["ash 10", "birch 11"])
    start_with(["--min-neighbors", "1", "--forget-before", "2026-01-02"])
    expect_status("short=0 ready=2 lent=0")
  })
}

test "the server can forget up to last midnight" {
  with_network(() => {
    for time in ["02-28T23", "03-01T00"] { send(["REPORT ash 2027-{time} 10"]) }
    start_with(["--forget-before", "2027-03-01"])
    expect ask("HISTORY ash 2027-02-28T23") == "ERR forgotten"
    expect_status("short=1 ready=0 lent=0")
    send(["REPORT birch 2027-03-01T00 10"])
  })
}

test "the server won't forget the future" {
  with_network(() => {
    check_four_stations()
    send_sigterm()
    since = checkpoint()
    start_with(["--forget-before", each("2027-03-02", "2072-01-01")])
    expect since.exit_codes() == [2]
    start_with([])
    expect ask("SHOW 1") == first_bundle
  })
}

// ## Dropping what is unfinished

const drop_options: List<Text> =
  one_neighbor + ["--forget-before", "2026-01-02", "--drop-unfinished"]

// Leaves two hours of 2026-01-01 unfinished, and the first of the next day. Bundle 1 is flagged,
// and bundle 2 is lent.
fn with_backlog(scene: fn()) {
  with_server(() => {
    start_with(one_neighbor)
    send(["STATION ash 50 0", "STATION birch 50.1 0"])
    report(["ash 10", "birch 11"])
    take_next("1 birch")
    send(["FLAG 1 good"])
    take_next("2 ash")
    send(["REPORT ash T23 10", "REPORT birch T23 11"])
    send(["REPORT ash 2026-01-02T00 12", "REPORT birch 2026-01-02T00 13"])
    scene()
  })
}

// Starts the server, and returns what it logs about dropping.
fn start_and_log(options: [Text]) -> List<Text> {
  since = checkpoint()
  start_with(options)
  since.log_lines().filter(line => line.contains("dropped"))
}

test "unfinished hours are dropped when the operator asks, and only by that start" {
  with_backlog(() => {
    send_sigterm()
    since = checkpoint()
    start_with(one_neighbor + ["--drop-unfinished"])
    expect since.exit_codes() == [2]
    expect start_and_log(one_neighbor + ["--forget-before", "2026-01-02"]).is_empty()
    expect_status("short=0 ready=4 lent=1")
    expect ask("PUBLISHED birch T09") == "OK reading=11.00 flag=good bundle=1 recheck=no"

    expect start_and_log(drop_options) == ["unfinished hours dropped: 2"]
    expect_status("short=0 ready=2 lent=0")
    expect ask("PUBLISHED birch T09") == "ERR forgotten"
    expect ask("HISTORY ash T23") == "ERR forgotten"
    expect ask("FLAG 2 good") == "ERR unknown_bundle"
    expect ask("SHOW 1") == "ERR unknown_bundle"
    take_next("3 birch 2026-01-02T00 check=1 reading=13.00 estimate=12.00")

    kill()
    start_with(one_neighbor + ["--forget-before", "2026-01-03"])
    expect_status("short=0 ready=1 lent=1")
    send(["FLAG 3 good"])
    expect ask("PUBLISHED birch T23") == "ERR forgotten"

    expect ask("REPORT ash 2072-01-07T09 10") == "ERR future_hour"
    expect ask("REPORT oak 2072-01-07T09 10") == "ERR future_hour"
    expect ask("REPORT ash 2072-01-07T09 ten") == "ERR bad_arguments"
    expect ask("PUBLISHED ash 2072-01-07T09") == "ERR unchecked"
    expect_status("short=0 ready=1 lent=0")
  })
}

test "a drop that's refused leaves the data alone" {
  with_backlog(() => {
    kill()
    since = checkpoint()
    start_with(
      one_neighbor + each<List<Text>>(
        ["--drop-unfinished"],
        ["--drop-unfinished", "--forget-before", "2027-03-02"],
        ["--drop-unfinished", "yes", "--forget-before", "2026-01-02"],
        ["--drop-unfinished=yes", "--forget-before", "2026-01-02"],
        ["--drop-unfinished=true", "--forget-before", "2026-01-02"],
      )
    )
    expect since.exit_codes() == [2]
    start_with(one_neighbor)
    expect_status("short=0 ready=4 lent=1")
  })
}

test "a drop with nothing to drop says so" {
  with_backlog(() => {
    options: List<Text> = ["--drop-unfinished", "--forget-before", each("2026-01-01", "1969-12-31")]
    for _ in 0..2 {
      expect start_and_log(one_neighbor + options) == ["unfinished hours dropped: 0"]
    }

    expect_status("short=0 ready=4 lent=1")
  })
}

test "a drop counts an hour that's short of neighbors only if its new rules would free it" {
  with_network(() => {
    check_four_stations()
    for name in ["ash", "birch"] { send(["REPORT {name} 2026-01-02T00 10"]) }
    (needed, count) = each((3, 0), (2, 0), (1, 1))
    options: List<Text> = [
      "--min-neighbors={needed}",
      "--forget-before=2026-01-03",
      "--drop-unfinished",
    ]
    expect start_and_log(options) == ["unfinished hours dropped: {count}"]
    expect_status("short=0 ready=0 lent=0")
    expect ask("SHOW 1") == "ERR unknown_bundle"
  })
}

test "a drop leaves a later hour's lease to run out, and a dropped one never comes back" {
  with_backlog(() => {
    for id in 3..=5 { take_next("{id}") }
    start_with(drop_options)
    expect_status("short=0 ready=1 lent=1")
    move_clock(1h)
    wait(3s)
    take_next("5 birch 2026-01-02T00")
    take_next("6 ash 2026-01-02T00")
    expect ask("NEXT 0") == "NONE"
  })
}

test "whatever fails in a start that drops, it drops all of the old hours or none" {
  with_backlog(() => {
    simulate(() => start_with(drop_options))
    power_loss()
    start_with(one_neighbor)
    expect (ask("STATUS"), ask("HISTORY birch T09")) is ("OK short=0 ready=4 lent=1", "OK 1=good")
      | ("OK short=0 ready=2 lent=0", "ERR forgotten")

    start_with(drop_options)
    expect_status("short=0 ready=2 lent=0")
    take_next("3 birch 2026-01-02T00")
  })
}

test "a shutdown during a drop is obeyed" {
  with_backlog(() => {
    send_sigterm()
    set_disk_fault(:slow(300ms))
    since = checkpoint()
    delay = each(100ms, 500ms, 1s, 2s, 3s)
    _ = tasks.all(
      () => start_with(drop_options),
      () => {
        wait(delay)
        send_sigterm()
      },
    )
    expect since.exit_codes() == [0]
  })
}
