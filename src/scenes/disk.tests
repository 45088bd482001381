// A disk that is full or failing. faults.tests has faults at every step, with many clients.
import server/scenarios { checkpoint, send_sigterm, set_disk_fault, wait, write_bytes }
import ./helpers {
  ask, check_four_stations, expect_status, first_bundle, report, report_four_stations, start_again,
  start_with, take_next, with_network,
}

with scenarios

test "on a full disk a report is refused, and results can still be read" {
  with_network(() => {
    check_four_stations()
    set_disk_fault(:full)
    expect ask("REPORT fir T09 14") == "ERR unavailable"
    expect ask("PUBLISHED elm T09") == "OK reading=13.00 flag=good bundle=1 recheck=no"

    set_disk_fault(:ok)
    wait(10s)
    report(["fir 14"])
  })
}

test "a server can start on a full disk, and a NEXT that's refused there takes nothing" {
  with_network(() => {
    report_four_stations()
    expect ask("NEXT 0") == first_bundle
    send_sigterm()
    set_disk_fault(:full)
    start_again()
    expect ask("SHOW 1") == first_bundle
    expect ask("NEXT 30") == "ERR unavailable"
    expect_status("short=0 ready=3 lent=1")

    set_disk_fault(:ok)
    wait(10s)
    take_next("2 ash")
  })
}

test "a NEXT that finds nothing needs no room on the disk" {
  with_network(() => {
    set_disk_fault(:full)
    expect ask("REPORT ash T09 10") == "ERR unavailable"
    expect ask("NEXT 0") == "NONE"
  })
}

test "on a full disk, a start may repeat --forget-before, but can't forget more" {
  with_network(() => {
    check_four_stations()
    start_with(["--forget-before", "2026-01-01"])
    send_sigterm()
    set_disk_fault(:full)
    since = checkpoint()
    start_with(["--forget-before", "2026-01-02"])
    expect since.exit_codes() == [1]

    start_with(["--forget-before", "2026-01-01"])
    expect ask("SHOW 1") == first_bundle
  })
}

test "a report whose sync fails is unconfirmed, and can be sent again" {
  with_network(() => {
    set_disk_fault(:error)
    expect write_bytes("station", "REPORT ash 2026-01-01T09 10\n", 60s).bytes()
      == "ERR unconfirmed\n"

    set_disk_fault(:ok)
    start_again()
    report(["ash 10"])
    expect_status("short=1 ready=0 lent=0")
  })
}
