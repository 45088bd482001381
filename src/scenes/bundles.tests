// What a bundle holds, the options that it goes by, and its flag.
import tasks
import server/scenarios { power_loss, wait }
import ./helpers {
  ask, expect_status, first_bundle, report, report_four_stations, restart, send, start_with,
  take_next, two_neighbors, with_network, with_server,
}

with scenarios

test "a bundle has the neighbors, their weights and the estimate, and outlasts a restart" {
  with_network(() => {
    report(["ash 10", "birch 11", "cedar 12"])
    expect ask("NEXT 0") == "NONE"
    expect ask("SHOW 1") == "ERR unknown_bundle"
    report(["elm 13"])
    expect ask("NEXT 0") == first_bundle

    restart()
    expect ask("SHOW 1") == first_bundle
    take_next("2 ash")
  })
}

test "names are case-sensitive, and a neighbor on the same spot weighs as if a meter away" {
  with_server(() => {
    start_with(two_neighbors)
    send(["STATION ash 50 0", "STATION Ash 50 0", "STATION birch 50.1 0"])
    report(["Ash 20", "birch 10", "ash 20"])
    expect ask("REPORT ASH T09 20") == "ERR unknown_station"
    expect ask("NEXT 0") == """
      BUNDLE 1 ash T09 check=1 reading=20.00 estimate=20.00 tolerance=5.00 strays=no neighbors=2
      Ash reading=20.00 meters=0 weight=0.999910079
      birch reading=10.00 meters=11120 weight=0.000089921
      """
  })
}

test "across the date line, a half rounds up, and a reading right on the tolerance doesn't stray" {
  with_server(() => {
    start_with(two_neighbors)
    send(["STATION ash 0 180", "STATION birch 0 179.9", "STATION cedar 0 -179.9"])
    report(["birch -0.01", "cedar -0.02", "ash -5.01"])
    expect ask("NEXT 0") == """
      BUNDLE 1 ash T09 check=1 reading=-5.01 estimate=-0.01 tolerance=5.00 strays=no neighbors=2
      birch reading=-0.01 meters=11120 weight=0.500000000
      cedar reading=-0.02 meters=11120 weight=0.500000000
      """

    send(["FLAG 1 good", "REPORT ash T09 -5.02"])
    for bundle in ["2 birch", "3 cedar"] { take_next(bundle) }
    expect take_next("4 ash T09 check=2").contains(" strays=yes ")
    expect ask("FLAG 4 good") == "ERR strays"
  })
}

// ## New options

test "stricter rules hold back the readings that were ready" {
  with_network(() => {
    report_four_stations()
    start_with(["--radius", "25000"])
    take_next("1 ash")
    take_next("2 birch")
    expect ask("NEXT 0") == "NONE"
    expect_status("short=2 ready=0 lent=2")
  })
}

test "new options leave a released bundle as it was, and apply to the next one" {
  with_network(() => {
    report_four_stations()
    expect ask("NEXT 0") == first_bundle

    if each(true, false) { power_loss() }
    start_with(["--tolerance", "0.5", "--radius", "12000", "--min-neighbors", "2"])
    send(["STATION oak 50.2 0"])
    expect ask("SHOW 1") == first_bundle
    second_bundle = """
      BUNDLE 2 ash T09 check=1 reading=10.00 estimate=11.50 tolerance=0.50 strays=yes neighbors=2
      birch reading=11.00 meters=11120 weight=0.500000000
      cedar reading=12.00 meters=11120 weight=0.500000000
      """
    expect ask("NEXT 0") == second_bundle

    // The first would stray under the new tolerance, but it's offered and judged under its own.
    wait(62s)
    expect ask("NEXT 0") == first_bundle
    send(["FLAG 1 good"])

    // Nor does a wider tolerance excuse the second.
    start_with([])
    expect ask("SHOW 2") == second_bundle
    expect ask("FLAG 2 good") == "ERR strays"
  })
}

test "a new tolerance applies even if it's the only option that changed" {
  with_network(() => {
    report_four_stations()
    start_with(["--tolerance", "2"])
    expect ask("NEXT 0").contains(" estimate=10.91 tolerance=2.00 strays=yes ")
  })
}

// ## Flags

test "a reading is published once it's flagged, and its flag is final" {
  with_network(() => {
    report_four_stations()
    expect ask("FLAG 1 good") == "ERR unknown_bundle"
    expect ask("NEXT 0") == first_bundle
    expect ask("PUBLISHED elm T09") == "ERR unchecked"
    send(["FLAG 1 good"])

    restart()
    expect ask("FLAG 1 bad") == "ERR already_flagged"
    send(["FLAG 1 good"])
    expect ask("PUBLISHED elm T09") == "OK reading=13.00 flag=good bundle=1 recheck=no"
  })
}

test "a reading that strays can't be passed as good" {
  with_network(() => {
    report(["ash 10", "birch 11", "cedar 12", "elm 31"])
    expect ask("NEXT 0").contains(" reading=31.00 estimate=10.91 tolerance=5.00 strays=yes ")
    expect ask("FLAG 1 good") == "ERR strays"
    send(["FLAG 1 suspect"])
    expect ask("PUBLISHED elm T09") == "OK reading=31.00 flag=suspect bundle=1 recheck=no"
  })
}

test "of the workers that flag one bundle at once, only one is heard" {
  with_network(() => {
    report_four_stations()
    expect ask("NEXT 0") == first_bundle
    choices = ["good", "suspect", "bad"]
    replies = simulate(only: [], () => tasks.map(choices, flag => ask("FLAG 1 {flag}", on: flag)))
    expect replies.sorted() == ["ERR already_flagged", "ERR already_flagged", "OK"]
    expect replies.find("OK") is some(winner)
      and ask("PUBLISHED elm T09").contains(" flag={choices[winner]} ")
  })
}
