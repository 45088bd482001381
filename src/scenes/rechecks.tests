// The rechecks that late reports and corrections queue.
import server/scenarios { kill }
import ./helpers {
  ask, check_four_stations, expect_status, first_bundle, one_neighbor, report, report_four_stations,
  restart, send, start_with, take_next, with_network, with_server,
}

with scenarios

test "a late neighbor leaves a result alone, and queues a recheck" {
  with_network(() => {
    check_four_stations()
    report(["far 0", "elm 13"])
    expect ask("NEXT 0") == "NONE"

    report(["fir 14"])
    restart()
    expect ask("SHOW 1") == first_bundle
    expect ask("PUBLISHED elm T09") == "OK reading=13.00 flag=good bundle=1 recheck=yes"

    for name in ["fir", "ash", "birch", "cedar"] { expect ask("NEXT 0").contains("{name} T09") }

    recheck = ask("NEXT 0")
    expect recheck.starts_with("BUNDLE 9 elm T09 check=2 ") and recheck.contains("\nfir ")
    expect ask("HISTORY elm T09") == "OK 1=good 9=none"
    expect ask("PUBLISHED elm T09") == "OK reading=13.00 flag=good bundle=1 recheck=yes"

    send(["FLAG 9 suspect"])
    expect ask("PUBLISHED elm T09") == "OK reading=13.00 flag=suspect bundle=9 recheck=no"
    expect ask("HISTORY elm T09") == "OK 1=good 9=suspect"
    expect ask("SHOW 1") == first_bundle
  })
}

test "corrections share one recheck, and aren't published until it's flagged" {
  with_network(() => {
    check_four_stations()
    report(["elm 31", "elm 30"])
    expect_status("short=0 ready=4 lent=0")
    take_next("5 elm T09 check=2 reading=30.00")
    expect ask("PUBLISHED elm T09") == "OK reading=13.00 flag=good bundle=1 recheck=yes"
    send(["FLAG 5 bad"])
    expect ask("PUBLISHED elm T09") == "OK reading=30.00 flag=bad bundle=5 recheck=no"
  })
}

test "a repeated report queues nothing, but a correction that's taken back still does" {
  with_server(() => {
    start_with(one_neighbor)
    send(["STATION ash 50 0", "STATION birch 50.1 0"])
    report(["ash 10", "birch 11"])
    for bundle in ["1 birch", "2 ash"] { take_next(bundle) }
    send(["FLAG 1 good", "FLAG 2 good"])

    report(["ash 10.00"])
    expect_status("short=0 ready=0 lent=0")
    report(["ash 12", "ash 10"])
    expect_status("short=0 ready=2 lent=0")
    expect ask("PUBLISHED ash T09") == "OK reading=10.00 flag=good bundle=2 recheck=yes"
  })
}

test "a slow worker's flag doesn't displace the recheck's" {
  with_network(() => {
    report_four_stations()
    for _ in 0..4 { _ = ask("NEXT 0", on: "slow") }
    report(["elm 14"])
    expect ask("NEXT 0", on: "quick").starts_with("BUNDLE 5 elm ")
    expect ask("FLAG 5 good", on: "quick") == "OK"
    expect ask("FLAG 1 bad", on: "slow") == "OK"
    expect ask("PUBLISHED elm T09", on: "slow") == "OK reading=14.00 flag=good bundle=5 recheck=no"
  })
}

// ## Under a narrower radius

test "a correction rechecks a result that used it, even once the radius no longer reaches it" {
  with_network(() => {
    // Elm's typo makes ash's sound reading stray.
    report(["ash 10", "birch 11", "cedar 12", "elm 130"])
    for id in 1..=4 {
      expect ask("NEXT 0").contains(" strays=yes ")
      send(["FLAG {id} bad"])
    }

    start_with(["--radius", "12000", "--min-neighbors", "2"])
    report(["elm 13"])
    expect ask("PUBLISHED ash T09") == "OK reading=10.00 flag=bad bundle=2 recheck=yes"

    take_next("5 birch")
    take_next("6 ash T09 check=2")
    send(["FLAG 6 good"])
    expect ask("PUBLISHED ash T09") == "OK reading=10.00 flag=good bundle=6 recheck=no"

    // Cedar now has too few neighbors for its recheck, and says that one is still pending.
    expect ask("NEXT 0") == "NONE"
    expect ask("PUBLISHED cedar T09") == "OK reading=12.00 flag=bad bundle=4 recheck=yes"
  })
}

test "a late report's rechecks join the queue with today's neighbors first" {
  with_server(() => {
    start_with(one_neighbor)
    for place in ["ash 50.3", "birch 50.31", "cedar 50", "dale 49.99"] {
      send(["STATION {place} 0"])
    }

    report(["ash 10", "birch 10", "cedar 10"])
    for id in 1..=3 { take_next("{id}") }
    send(["FLAG 1 good", "FLAG 2 good", "FLAG 3 good"])

    start_with(one_neighbor + ["--radius", "5000"])
    report(["dale 12"])
    for bundle in [
      "4 dale T09 check=1",
      "5 cedar T09 check=2 reading=10.00 estimate=12.00",
      "6 ash T09 check=2",
      "7 birch T09 check=2",
    ] {
      expect take_next(bundle).contains(" neighbors=1\n")
    }
  })
}

const mistyped_radius: List<Text> = one_neighbor + ["--radius", "50"]

// Cedar is a kilometer from ash, and birch is over 30 km from both.
fn with_close_pair(scene: fn()) {
  with_server(() => {
    start_with(one_neighbor)
    send(["STATION ash 50 0", "STATION birch 50.3 0", "STATION cedar 49.99 0"])
    scene()
  })
}

fn awaiting_recheck(names: [Str]) -> List<Str> {
  names.filter(name => ask("PUBLISHED {name} T09").ends_with(" recheck=yes"))
}

test "a late report under a mistyped radius gets its rechecks once the radius is put right" {
  with_close_pair(() => {
    report(["ash 10", "birch 10"])
    for bundle in ["1 birch", "2 ash"] { take_next(bundle) }
    send(["FLAG 1 good", "FLAG 2 good"])

    start_with(mistyped_radius)
    report(["cedar 30"])
    expect ask("PUBLISHED ash T09") == "OK reading=10.00 flag=good bundle=2 recheck=yes"
    expect ask("NEXT 0") == "NONE"
    expect_status("short=3 ready=0 lent=0")

    kill()
    start_with(one_neighbor)
    expect_status("short=0 ready=3 lent=0")
    bundles = [3, 4, 5].map(id => take_next("{id}"))
    for wanted in [
      "ash T09 check=2 reading=10.00 estimate=29.35",
      "birch T09 check=2 reading=10.00 estimate=19.84",
      "cedar T09 check=1 reading=30.00 estimate=10.00",
    ] {
      expect bundles.any(bundle => bundle.contains(" {wanted} tolerance=5.00 strays=yes "))
    }
  })
}

test "a late report rechecks the bundles whose own radius reaches it, and no others" {
  with_close_pair(() => {
    report(["ash 10", "birch 10", "cedar 30"])
    for id in 1..=3 { take_next("{id}") }
    send(["FLAG 1 bad", "FLAG 2 bad", "FLAG 3 bad"])

    // Dale is within 100 km of all three, but no bundle was released under that radius.
    start_with(one_neighbor + ["--radius", "100000"])
    expect_status("short=0 ready=0 lent=0")
    start_with(mistyped_radius)
    send(["STATION dale 50.6 0", "REPORT dale T09 10"])
    expect awaiting_recheck(["ash", "birch", "cedar"]) == ["birch"]
  })
}

test "an excluded reading rechecks the bundles whose radius reaches it once it's included" {
  with_close_pair(() => {
    send(["EXCLUDE cedar T09", "REPORT ash T09 10", "REPORT birch T09 10", "REPORT cedar T09 30"])
    for id in 1..=3 { take_next("{id}") }
    send(["FLAG 1 good", "FLAG 2 good", "FLAG 3 bad"])

    start_with(mistyped_radius)
    send(["REPORT cedar T09 31"])
    expect awaiting_recheck(["ash", "birch"]).is_empty()
    send(["INCLUDE cedar T09"])
    expect awaiting_recheck(["ash", "birch"]) == ["ash", "birch"]
  })
}
