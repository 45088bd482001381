// Which reports are accepted, and when a reading is ready for a worker.
import server/scenarios { kill, move_clock, send_sigterm, set_disk_fault }
import ./helpers {
  ask, expect_status, report, restart, send, set_clock, start_again, start_with, take_next,
  with_network, with_server,
}

with scenarios

test "a reading is ready once three neighbors have reported for its hour" {
  with_network(() => {
    report(["ash 10", "birch 11", "cedar 12", "far 13", "ash 10", "ash 9"])
    send(["REPORT elm T10 13"])
    expect ask("REPORT oak T09 13") == "ERR unknown_station"
    expect_status("short=5 ready=0 lent=0")

    restart()
    report(["elm 13"])
    expect_status("short=2 ready=4 lent=0")
  })
}

test "the radius is 50 km unless it's set" {
  with_server(() => {
    start_with(["--min-neighbors", "1"])

    // These are 50,000 m north of ash, and 50,001 m south.
    for station in ["ash 0", "birch 0.44966", "cedar -0.44967"] { send(["STATION {station} 0"]) }

    report(["ash 10", "birch 11", "cedar 12"])
    expect_status("short=1 ready=2 lent=0")
  })
}

test "asking for fewer neighbors frees the readings that were short of them" {
  with_network(() => {
    report(["ash 10", "birch 11", "far 13"])
    start_with(["--min-neighbors", "1"])
    expect_status("short=1 ready=2 lent=0")
  })
}

// ## Hours in the future

test "a report may be for the next hour, and no later" {
  with_network(() => {
    set_clock("2027-01-07T09:59:59Z")
    send(["REPORT ash 2027-01-07T10 10"])
    expect ask("REPORT ash 2027-01-07T11 10") == "ERR future_hour"
    expect ask("REPORT ash 2072-01-07T09 10") == "ERR future_hour"
    expect_status("short=1 ready=0 lent=0")

    set_clock("2027-01-07T10:00:00Z")
    send(["REPORT ash 2027-01-07T11 10"])
  })
}

test "a report from the future is refused after its form is checked, and before all else" {
  with_network(() => {
    expect ask("REPORT ash 2072-01-07T09 ten") == "ERR bad_arguments"
    expect ask("REPORT oak 2072-01-07T09 10") == "ERR future_hour"
    set_disk_fault(:full)
    expect ask("REPORT ash T09 10") == "ERR unavailable"
    expect ask("REPORT ash 2072-01-07T09 10") == "ERR future_hour"
    expect ask("HISTORY ash 2072-01-07T09") == "OK"
  })
}

test "whatever the clock says, a report is accepted just if its hour begins within an hour" {
  with_network(() => {
    (now, next, too_late) = each(
      ("1970-01-01T00:00:00Z", "1970-01-01T01", "1970-01-01T02"),
      ("2027-01-07T09:00:00Z", "2027-01-07T10", "2027-01-07T11"),
      ("2027-01-07T09:30:00Z", "2027-01-07T10", "2027-01-08T00"),
      ("2027-12-31T22:59:59Z", "2027-12-31T23", "2028-01-01T00"),
      ("2028-02-28T23:00:00Z", "2028-02-29T00", "2028-02-29T01"),
      ("2072-01-07T09:00:00Z", "2072-01-07T10", "9999-12-31T23"),
    )
    set_clock(now)
    expect ask("REPORT ash {too_late} 10") == "ERR future_hour"
    send(["REPORT ash {next} 10"])
    send(["REPORT birch 1970-01-01T00 10"])
    expect_status("short=2 ready=0 lent=0")
  })
}

test "a confirmed report is kept when the clock is set back" {
  with_network(() => {
    start_with(["--min-neighbors", "1"])
    set_clock("2026-01-01T08:30:00Z")
    report(["ash 10", "birch 11"])

    if each(true, false) { kill() } else { send_sigterm() }
    move_clock(-24h)
    start_again()
    expect_status("short=0 ready=2 lent=0")
    expect ask("REPORT ash T09 12") == "ERR future_hour"
    take_next("1 birch T09 check=1 reading=11.00")
    take_next("2 ash T09 check=1 reading=10.00")
    send(["FLAG 2 good"])
    expect ask("PUBLISHED ash T09") == "OK reading=10.00 flag=good bundle=2 recheck=no"
  })
}
