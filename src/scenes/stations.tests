// Registering and renaming stations.
import tasks
import server/scenarios { move_clock, set_disk_fault, wait }
import ./helpers {
  ask, expect_status, perhaps_restart, receive, report, restart, send, start_with, take_next,
  two_neighbors, with_network, with_server,
}

with scenarios

test "a station outlasts a restart" {
  with_server(() => {
    send(["STATION ash 50 0"])
    restart()
    expect ask("STATION ash 51 0") == "ERR name_taken"
    send(["STATION ash 50.0 0.0"])
  })
}

test "of the clients that ask for one name at once, only one gets it" {
  with_server(() => {
    replies =
      simulate(only: [], () => tasks.map_index(3, i => ask("STATION ash {i} 0", on: "c{i}")))
    expect replies.sorted() == ["ERR name_taken", "ERR name_taken", "OK"]
  })
}

// ## Renaming

// Birch's name was mistyped. All three stations are ready for a worker.
fn with_mistyped_name(scene: fn()) {
  with_server(() => {
    start_with(two_neighbors)
    send(["STATION ash 50 0", "STATION brich 50.1 0", "STATION cedar 49.9 0"])
    send(["REPORT ash T09 10", "REPORT brich T09 11", "REPORT cedar T09 12"])
    scene()
  })
}

// The station that a bundle is for, and then its neighbors.
fn names_in(bundle: Str) -> List<Text> {
  lines = bundle.lines().map(line => line.words().map(word => Text(word)))
  [lines[0][2]] + lines[1..].map(words => words[0])
}

test "a rename makes no work, and the checks that were queued get the new name" {
  with_mistyped_name(() => {
    send(["RENAME brich birch"])
    expect_status("short=0 ready=3 lent=0")
    expect ask("NEXT 0") == """
      BUNDLE 1 cedar T09 check=1 reading=12.00 estimate=10.33 tolerance=5.00 strays=no neighbors=2
      ash reading=10.00 meters=11120 weight=0.666656675
      birch reading=11.00 meters=22239 weight=0.333343325
      """

    take_next("2 ash T09 check=1 reading=10.00 estimate=11.50")
    take_next("3 birch T09 check=1 reading=11.00 estimate=10.67")
  })
}

test "a bundle keeps the names that it was released with, even when it's offered again" {
  with_mistyped_name(() => {
    first = take_next("1 cedar")
    send(["RENAME brich beech", "RENAME beech birch", "RENAME cedar yew"])
    second = take_next("2 ash")
    send(["RENAME birch brich", "RENAME ash elm"])
    third = take_next("3 brich")
    send(["RENAME brich birch"])
    expect names_in(first) == ["cedar", "ash", "brich"]
    expect names_in(second) == ["ash", "birch", "yew"]
    expect names_in(third) == ["brich", "elm", "yew"]
    expect_status("short=0 ready=0 lent=3")

    perhaps_restart()
    move_clock(1h)
    wait(3s)
    for at, bundle in [first, second, third] {
      expect ask("SHOW {at + 1}") == bundle
      expect ask("NEXT 0") == bundle
    }
  })
}

test "of the renames and the registration that want one name at once, only one gets it" {
  with_mistyped_name(() => {
    lines = ["RENAME ash oak", "RENAME brich oak", "STATION oak 51 0"]
    replies = simulate(only: [], () => tasks.map_index(3, i => ask(lines[i], on: "c{i}")))
    expect replies.sorted() == ["ERR name_taken", "ERR name_taken", "OK"]
    expect replies.find("OK") is some(winner)
      and ask("STATION oak {["50", "50.1", "51"][winner]} 0") == "OK"
  })
}

test "of the clients that rename one station at once, those that chose the first name hear OK" {
  with_mistyped_name(() => {
    names = ["birch", "birch", "beech"]
    replies =
      simulate(only: [], () => tasks.map_index(3, i => ask("RENAME brich {names[i]}", on: "c{i}")))
    winner = names_in(take_next("1 cedar"))[2]
    expect names.has(winner)
    expect replies
      == names.map(name => Text(if name == winner { "OK" } else { "ERR unknown_station" }))
  })
}

test "a rename wakes no worker, and one that's refused on a full disk changes nothing" {
  with_network(() => {
    report(["ash 10", "birch 11", "cedar 12"])
    expect ask("NEXT 60", on: "worker") == ""
    send(["RENAME ash yew"])
    set_disk_fault(:full)
    expect ask("RENAME birch oak") == "ERR unavailable"
    set_disk_fault(:ok)
    wait(10s)
    expect receive("worker") == ""

    send(["STATION oak 53 0"])
    report(["elm 13"])
    expect names_in(receive("worker")) == ["elm", "yew", "birch", "cedar"]
  })
}

// ## Former names

// Brich has been renamed birch. Bundles 1 to 3 are flagged good, and no work is left.
fn with_corrected_name(scene: fn()) {
  with_mistyped_name(() => {
    send(["RENAME brich birch"])
    for bundle in ["1 cedar", "2 ash", "3 birch"] { take_next(bundle) }
    send(["FLAG 1 good", "FLAG 2 good", "FLAG 3 good"])
    perhaps_restart()
    scene()
  })
}

test "a former name finds no station and can't be registered, but its rename can be repeated" {
  with_corrected_name(() => {
    for line in [
      "REPORT brich T10 11",
      "PUBLISHED brich T09",
      "HISTORY brich T09",
      "EXCLUDE brich T10",
      "INCLUDE brich T10",
      "EXCLUDED brich",
    ] {
      expect ask(line) == "ERR unknown_station"
    }

    expect ask("STATION brich 50.1 0") == "ERR name_taken"
    send(["STATION birch 50.1 0", "RENAME brich birch", "RENAME birch birch"])
    expect_status("short=0 ready=0 lent=0")
  })
}

test "a rename gets the first refusal that applies" {
  with_corrected_name(() => {
    for (names, refusal) in [
      ("ash", "bad_arguments"),
      ("oak a.b", "bad_arguments"),
      ("oak ash", "unknown_station"),
      ("brich beech", "unknown_station"),
      ("brich brich", "unknown_station"),
      ("ash cedar", "name_taken"),
      ("ash brich", "name_taken"),
    ] {
      expect ask("RENAME {names}") == "ERR {refusal}"
    }

    expect ask("HISTORY ash T09") == "OK 2=good"
  })
}

test "a renamed station keeps its results and its exclusions" {
  with_corrected_name(() => {
    send(["EXCLUDE cedar T10", "EXCLUDE ash T11 T12", "RENAME ash yew"])
    restart()
    expect ask("EXCLUDED") == "OK yew cedar"
    expect ask("EXCLUDED yew") == "OK T11..T12"
    expect ask("PUBLISHED yew T09") == "OK reading=10.00 flag=good bundle=2 recheck=no"
    expect ask("HISTORY yew T09") == "OK 2=good"
  })
}

test "a renamed station can repeat or correct its report, and can take a former name back" {
  with_corrected_name(() => {
    send(["RENAME ash yew"])
    perhaps_restart()
    report(["yew 10"])
    expect_status("short=0 ready=0 lent=0")
    report(["yew 10.5"])
    expect_status("short=0 ready=3 lent=0")
    take_next("4 yew T09 check=2 reading=10.50 estimate=11.50")

    send(["FLAG 4 good", "RENAME birch brich"])
    expect names_in(take_next("5 brich T09 check=2 reading=11.00 estimate=11.00"))
      == ["brich", "yew", "cedar"]
    send(["FLAG 5 good"])
  })
}

test "former names stay reserved once every hour is dropped" {
  with_corrected_name(() => {
    send(["RENAME ash yew", "RENAME birch brich", "REPORT yew T09 10.5"])
    perhaps_restart()
    start_with(two_neighbors + ["--forget-before", "2026-01-02", "--drop-unfinished"])
    expect ask("STATION ash 51 0") == "ERR name_taken"
    expect ask("RENAME cedar birch") == "ERR name_taken"
    send(["RENAME yew elm", "RENAME ash elm"])
    expect ask("RENAME ash yew") == "ERR unknown_station"
  })
}
