// The reject list, and what excluding and including a reading do to the work.
import server/scenarios { move_clock, set_disk_fault, wait }
import ./helpers {
  ask, expect_status, one_neighbor, perhaps_restart, receive, report, restart, send, set_clock,
  start_with, take_next, two_neighbors, with_network, with_server,
}

with scenarios

// ## The list

test "spans are joined and split, are listed in order, and outlast a restart" {
  with_network(() => {
    expect ask("EXCLUDED") == "OK"
    send(["EXCLUDE far T09 T09", "EXCLUDE elm T05 T06", "INCLUDE elm T00", "INCLUDE fir T00"])
    send(["EXCLUDE birch T20", "INCLUDE birch T22 2026-01-02T02", "EXCLUDE birch T18 T19"])
    send(["EXCLUDE birch T15 T16", "EXCLUDE birch T15 T16"])

    restart()
    expect ask("EXCLUDED birch") == "OK T15..T16 T18..T21 2026-01-02T03.."
    expect ask("EXCLUDED far") == "OK T09..T09"
    expect ask("EXCLUDED elm") == "OK"
    expect ask("EXCLUDED") == "OK birch far"
  })
}

test "an exclusion or an inclusion gets the first refusal that applies, and changes nothing" {
  with_network(() => {
    verb = each("EXCLUDE", "INCLUDE")
    send(["EXCLUDE ash 2026-01-02T05 2026-01-02T06"])
    start_with(["--forget-before", "2026-01-02"])
    set_clock("2027-01-07T09:30:00Z")
    for (arguments, refusal) in [
      ("ash", "bad_arguments"),
      ("oak T09 T08", "bad_arguments"),
      ("oak 2072-01-07T09 T09", "bad_arguments"),
      ("oak T09 2072-01-07T09", "future_hour"),
      ("oak T09 2027-01-07T11", "future_hour"),
      ("oak 2027-01-07T11", "future_hour"),
      ("ash 2026-01-02T00 9999-12-31T23", "future_hour"),
      ("oak T09", "unknown_station"),
      ("ash T23", "forgotten"),
    ] {
      expect ask("{verb} {arguments}") == "ERR {refusal}"
    }

    expect ask("EXCLUDED oak") == "ERR unknown_station"
    expect ask("EXCLUDED") == "OK ash"
    send(["{verb} birch 2026-01-02T00 2027-01-07T10", "{verb} birch 2027-01-07T10"])

    set_disk_fault(:full)
    expect ask("{verb} ash 2026-01-02T00") == "ERR unavailable"
    expect ask("EXCLUDED ash") == "OK 2026-01-02T05..2026-01-02T06"
  })
}

test "the list leaves out the hours that are closed" {
  with_network(() => {
    send(["EXCLUDE ash T09 T23", "EXCLUDE birch T09 2026-01-02T00", "EXCLUDE elm T09"])
    start_with(["--forget-before", "2026-01-02"] + each<List<Text>>([], ["--drop-unfinished"]))
    start_with([])
    expect ask("EXCLUDED") == "OK birch elm"
    expect ask("EXCLUDED ash") == "OK"
    expect ask("EXCLUDED birch") == "OK 2026-01-02T00..2026-01-02T00"
    expect ask("EXCLUDED elm") == "OK 2026-01-02T00.."
  })
}

// ## Excluding a broken sensor

// Dale is stuck at 85, so all four readings stray. Of bundles 1 to 4, birch's, which is 3, is still
// with its worker, and the others are flagged bad.
fn with_broken_sensor(scene: fn()) {
  with_server(() => {
    start_with(two_neighbors)
    for place in ["ash 50", "birch 50.1", "cedar 49.9", "dale 50.2"] { send(["STATION {place} 0"]) }
    send(["REPORT ash T09 10", "REPORT birch T09 11", "REPORT cedar T09 12", "REPORT dale T09 85"])
    for bundle in ["1 cedar", "2 ash", "3 birch", "4 dale"] {
      expect take_next(bundle).contains(" strays=yes ")
    }

    send(["FLAG 1 bad", "FLAG 2 bad", "FLAG 4 bad"])
    scene()
  })
}

test "an exclusion rechecks the results that used the reading, and leaves them as they were" {
  with_broken_sensor(() => {
    before = ask("SHOW 2")
    send(["EXCLUDE dale T09"])
    perhaps_restart()
    expect_status("short=0 ready=3 lent=1")
    expect ask("PUBLISHED ash T09") == "OK reading=10.00 flag=bad bundle=2 recheck=yes"
    expect ask("PUBLISHED dale T09") == "OK reading=85.00 flag=bad bundle=4 recheck=no"
    expect ask("SHOW 2") == before
    expect ask("FLAG 3 good") == "ERR strays"
    send(["FLAG 3 bad"])
    for bundle in [
      "5 ash T09 check=2 reading=10.00 estimate=11.50",
      "6 birch T09 check=2 reading=11.00 estimate=10.67",
      "7 cedar T09 check=2 reading=12.00 estimate=10.33",
    ] {
      expect take_next(bundle).contains(" strays=no neighbors=2\n")
    }

    send(["FLAG 5 good", "FLAG 6 good", "FLAG 7 good", "EXCLUDE dale T09"])
    expect_status("short=0 ready=0 lent=0")
  })
}

test "an exclusion rechecks a result that used it, even once the radius no longer reaches it" {
  with_server(() => {
    start_with(one_neighbor)
    send(["STATION ash 50 0", "STATION birch 50.1 0", "STATION dale 50.4 0"])
    send(["REPORT ash T09 10", "REPORT birch T09 11", "REPORT dale T09 85"])
    for bundle in ["1 birch", "2 ash", "3 dale"] { take_next(bundle) }
    send(["FLAG 1 suspect", "FLAG 2 suspect", "FLAG 3 suspect"])

    start_with(one_neighbor + ["--radius", "20000"])
    send(["EXCLUDE dale T09 T09"])
    expect_status("short=0 ready=2 lent=0")
    take_next("4 ash T09 check=2 reading=10.00 estimate=11.00")
  })
}

test "a recheck that an exclusion leaves short stays so through corrections, until it has enough" {
  with_broken_sensor(() => {
    send(["FLAG 3 bad", "EXCLUDE dale T09", "EXCLUDE cedar T09"])
    expect_status("short=2 ready=2 lent=0")
    send(["REPORT ash T09 9", "REPORT birch T09 9", "REPORT cedar T09 9"])
    expect_status("short=2 ready=2 lent=0")
    expect ask("PUBLISHED ash T09") == "OK reading=10.00 flag=bad bundle=2 recheck=yes"

    // Those two have lost their places.
    start_with(one_neighbor)
    expect_status("short=0 ready=4 lent=0")
    take_next("5 cedar")
    take_next("6 dale")
  })
}

test "an hour that has had no exclusion still queues a recheck without counting its neighbors" {
  with_broken_sensor(() => {
    send(["FLAG 3 bad", "EXCLUDE dale T10", "REPORT dale T10 85"])
    start_with(["--min-neighbors", "4"])
    for reading in [1, 2] {
      send(["REPORT ash T09 {reading}"])
      expect_status("short=1 ready=4 lent=0")
      expect ask("NEXT 0") == "NONE"
      expect_status("short=5 ready=0 lent=0")
    }
  })
}

test "a bundle that's out when its neighbor is excluded is offered again, and isn't the last word" {
  with_broken_sensor(() => {
    lent = ask("SHOW 3")
    send(["EXCLUDE dale T09"])
    move_clock(1h)
    wait(3s)
    expect ask("NEXT 0") == lent
    send(["FLAG 3 bad"])
    expect ask("PUBLISHED birch T09") == "OK reading=11.00 flag=bad bundle=3 recheck=yes"
  })
}

// ## While it's excluded

// Dale is excluded from T09 on. The others have been rechecked as good in bundles 5 to 7, and no
// work is left.
fn with_excluded_sensor(scene: fn()) {
  with_broken_sensor(() => {
    send(["FLAG 3 bad", "EXCLUDE dale T09"])
    for bundle in ["5 ash", "6 birch", "7 cedar"] { take_next(bundle) }
    send(["FLAG 5 good", "FLAG 6 good", "FLAG 7 good"])
    perhaps_restart()
    scene()
  })
}

test "an excluded station's readings are still checked, and disturb no other station" {
  with_excluded_sensor(() => {
    report(["dale 86"])
    expect_status("short=0 ready=1 lent=0")
    take_next("8 dale T09 check=2 reading=86.00 estimate=10.91")
    send(["FLAG 8 bad", "REPORT dale T10 11", "REPORT ash T10 10", "REPORT birch T10 11"])
    expect_status("short=2 ready=1 lent=0")
    take_next("9 dale T10 check=1 reading=11.00 estimate=10.67")
    send(["FLAG 9 good"])
  })
}

test "a second exclusion leaves rechecks short, and their results are published meanwhile" {
  with_excluded_sensor(() => {
    send(["EXCLUDE cedar T09 T09"])
    expect_status("short=2 ready=1 lent=0")
    expect ask("PUBLISHED ash T09") == "OK reading=10.00 flag=good bundle=5 recheck=yes"
    take_next("8 dale T09 check=2 reading=85.00 estimate=10.67")
    send(["FLAG 8 bad"])
    expect ask("NEXT 0") == "NONE"
  })
}

test "spans for hours that a station hasn't reported for make no work" {
  with_excluded_sensor(() => {
    send(["EXCLUDE birch T20", "INCLUDE birch T22 2026-01-02T02", "EXCLUDE birch T18 T19"])
    restart()
    expect ask("EXCLUDED birch") == "OK T18..T21 2026-01-02T03.."
    expect ask("EXCLUDED") == "OK birch dale"
    expect_status("short=0 ready=0 lent=0")
  })
}

test "an exclusion holds in an unfinished hour that's closed, where it can't be lifted" {
  with_excluded_sensor(() => {
    send(["INCLUDE dale T10", "EXCLUDE dale T23 2026-01-02T05"])
    send(["REPORT dale T23 85", "REPORT ash T23 10", "REPORT birch T23 11", "REPORT cedar T23 12"])
    start_with(two_neighbors + ["--forget-before", "2026-01-02"])
    expect ask("EXCLUDED dale") == "OK 2026-01-02T00..2026-01-02T05"
    expect ask("INCLUDE dale T23") == "ERR forgotten"
    expect_status("short=0 ready=4 lent=0")
    take_next("8 dale T23 check=1 reading=85.00 estimate=10.91")
    take_next("9 cedar T23 check=1 reading=12.00 estimate=10.33")
    take_next("10 ash T23 check=1 reading=10.00 estimate=11.50")
    take_next("11 birch T23 check=1 reading=11.00 estimate=10.67")
  })
}

test "an inclusion wakes a worker, and queues what was short behind what's ready" {
  with_excluded_sensor(() => {
    // Ash and birch are short at T10 for lack of dale, and at T09 for lack of cedar.
    send(["REPORT dale T10 11", "REPORT ash T10 10", "REPORT birch T10 11"])
    send(["EXCLUDE cedar T09 T09"])
    for bundle in ["8 dale T10", "9 dale T09"] { take_next(bundle) }
    send(["FLAG 8 good", "FLAG 9 bad"])
    perhaps_restart()
    expect_status("short=4 ready=0 lent=0")

    expect ask("NEXT 5", on: "worker") == ""
    send(["INCLUDE dale T10"])
    expect receive("worker") == """
      BUNDLE 10 ash T10 check=1 reading=10.00 estimate=11.00 tolerance=5.00 strays=no neighbors=2
      birch reading=11.00 meters=11120 weight=0.666656675
      dale reading=11.00 meters=22239 weight=0.333343325
      """

    send(["INCLUDE cedar T00"])
    expect_status("short=0 ready=4 lent=1")
    take_next("11 birch T10 check=1 reading=11.00 estimate=10.50")
    take_next("12 ash T09 check=3 reading=10.00 estimate=11.50")
    take_next("13 birch T09 check=3 reading=11.00 estimate=10.67")
    take_next("14 dale T09 check=3 reading=85.00 estimate=10.91")
    send(["FLAG 10 good", "FLAG 11 good", "FLAG 12 good", "FLAG 13 good", "FLAG 14 bad"])
    expect_status("short=0 ready=0 lent=0")
    expect ask("EXCLUDED") == "OK dale"
    expect ask("EXCLUDED dale") == "OK T09..T09"
    expect ask("EXCLUDED cedar") == "OK"
  })
}
