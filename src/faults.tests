// Stations and workers act at once on the real server, while Stet reorders its tasks, kills it,
// cuts the power and breaks the disk.
import tasks
import server/scenarios { close, power_loss, start, wait, write_bytes }
import ./main

const hour = "2027-01-07T09"
const min_neighbors = 2

// The stations are a tenth of a degree apart, and the radius reaches two of them each way.
const network: List<Text> = ["s0", "s1", "s2", "s3"]

const flags: List<Text> = [
  "--listen=127.0.0.1:8090",
  "--data=data",
  "--radius=25000",
  "--min-neighbors={min_neighbors}",
  "--lease=5s",
]

fn is_in_range(a: Str, b: Str) -> Bool { 1 <= (position(a) - position(b)).abs() <= 2 }

// A station that's renamed gets "-new" after its name.
fn position(name: Str) -> Int {
  network.find(name.trim_suffix("-new")) else panic("there's no station {name}")
}

// What the clients have seen. It outlasts the server's crashes.
shared type Sightings {
  sent: Set<Text> = Set(),       // The stations that have begun to send their report.
  confirmed: Set<Text> = Set(),  // Those that were told OK.
  bundles: List<Text> = [],
  flagged: Set<Text> = Set(),  // The ids of the bundles whose flag got an OK.
}

shared port Seen = Sightings { note_sent, note_confirmed, note_bundle, note_flagged }

fn Sightings.note_sent(edit self, name: Str) { @sent.add(name) }
fn Sightings.note_confirmed(edit self, name: Str) { @confirmed.add(name) }
fn Sightings.note_bundle(edit self, bundle: Str) { @bundles.push(bundle) }
fn Sightings.note_flagged(edit self, id: Str) { @flagged.add(id) }

with scenarios, Seen = Sightings {}

fn word(line: Str, at: Int) -> Text { line.words().get(at) else panic("{line} is too short") }
fn id_of(bundle: Str) -> Text { word(bundle, 1) }
fn station_of(bundle: Str) -> Text { word(bundle, 2) }
fn neighbors_in(bundle: Str) -> List<Text> { bundle.lines()[1..].map(line => word(line, 0)) }

fn no_bundle_is_short() -> Bool {
  Seen.bundles.all(bundle => {
    names = neighbors_in(bundle)
    Set.of(names.map(name => position(name))).size >= min_neighbors
      and names.all(name => Seen.sent.has(network[position(name)]))
      and names.all(name => is_in_range(name, station_of(bundle)))
  })
}

// Each line has its own connection, so a crash or a late reply can't upset the next one.
fn ask(client: Str, line: Str) -> Text {
  reply = write_bytes(client, "{line}\n", 4s).bytes().utf8_lossy()
  close(client)
  reply
}

fn report(name: Str) {
  Seen.note_sent(name)
  if ask(name, "REPORT {name} {hour} 10") == "OK\n" { Seen.note_confirmed(name) }
}

// Takes a bundle and flags it. Returns false if it didn't get one.
fn work(worker: Str) -> Bool {
  bundle = ask(worker, "NEXT 2")
  if not bundle.starts_with("BUNDLE ") { return false }
  Seen.note_bundle(bundle)
  if ask(worker, "FLAG {id_of(bundle)} good") == "OK\n" { Seen.note_flagged(id_of(bundle)) }
  true
}

// The bundle that's published for a station, which has to be good and have no recheck pending.
fn settled_bundle(name: Str) -> Text {
  published = ask("audit", "PUBLISHED {name} {hour}")
  expect published.starts_with("OK reading=10.00 flag=good ") and published.ends_with("=no\n")
  ask("audit", "SHOW {word(published, 3).trim_prefix("bundle=")}")
}

test "whatever fails, no bundle is short of neighbors, changed or lost" {
  scenarios.run(main.main, settings: flags, () => {
    for at, name in network { expect ask("setup", "STATION {name} 50.{at} 0") == "OK\n" }

    always(no_bundle_is_short, () => {
      report("s0")
      simulate(() => {
        _ = tasks.all(
          () => tasks.map(["s1", "s2", "s3"], name => report(name)),
          () => tasks.map(["ann", "bo"], worker => work(worker)),
        )
      })

      // Only the stations that heard no OK try again. Then one worker finishes what's left.
      for name in network {
        if not Seen.confirmed.has(name) { report(name) }
      }

      power_loss()
      start([])
      for id in Seen.flagged.keys() {
        expect ask("audit", "FLAG {id} bad") == "ERR already_flagged\n"
      }

      wait(7s)
      while work("cy") {}
    })

    expect Seen.confirmed.size == network.size
    expect ask("audit", "STATUS") == "OK short=0 ready=0 lent=0\n"
    for bundle in Seen.bundles { expect ask("audit", "SHOW {id_of(bundle)}") == bundle }

    // Each reading ends up checked against all of its neighbors.
    for name in network {
      expect neighbors_in(settled_bundle(name)) == network.filter(other => is_in_range(other, name))
    }
  })
}

// Without s0 every station still has two neighbors.
test "whatever fails, an exclusion or an inclusion is all or nothing, and the results follow it" {
  scenarios.run(main.main, settings: flags, () => {
    excludes = each(true, false)
    order = "{if excludes { "EXCLUDE" } else { "INCLUDE" }} s0 {hour}"
    wanted = if excludes { "OK {hour}..\n" } else { "OK\n" }
    for at, name in network { expect ask("setup", "STATION {name} 50.{at} 0") == "OK\n" }
    if not excludes { expect ask("setup", "EXCLUDE s0 {hour}") == "OK\n" }
    for name in ["s0", "s1", "s2"] { report(name) }
    expect work("ann")

    always(no_bundle_is_short, () => {
      (reply, _, _) = simulate(
        () => tasks.all(
          () => ask("operator", order),
          () => report("s3"),
          () => tasks.map(["ann", "bo"], worker => work(worker)),
        )
      )

      power_loss()
      start([])
      if ask("audit", "EXCLUDED s0") != wanted {
        expect reply != "OK\n"
        expect ask("operator", order) == "OK\n"
      } else {
        expect reply != "ERR unavailable\n"
      }

      if not Seen.confirmed.has("s3") { report("s3") }
      wait(7s)
      while work("cy") {}
    })

    expect ask("audit", "STATUS") == "OK short=0 ready=0 lent=0\n"
    for bundle in Seen.bundles { expect ask("audit", "SHOW {id_of(bundle)}") == bundle }
    for name in network {
      expect neighbors_in(settled_bundle(name))
        == network.filter(other => is_in_range(other, name) and not (excludes and other == "s0"))
    }
  })
}

test "whatever fails, a rename is all or nothing, and no bundle is changed or lost" {
  scenarios.run(main.main, settings: flags, () => {
    for at, name in network { expect ask("setup", "STATION {name} 50.{at} 0") == "OK\n" }
    for name in ["s0", "s1", "s2"] { report(name) }
    expect work("ann")

    always(no_bundle_is_short, () => {
      (reply, _, _) = simulate(
        () => tasks.all(
          () => ask("operator", "RENAME s1 s1-new"),
          () => report("s3"),
          () => tasks.map(["ann", "bo"], worker => work(worker)),
        )
      )

      power_loss()
      start([])
      answers = (ask("audit", "EXCLUDED s1"), ask("audit", "EXCLUDED s1-new"))
      if answers == ("OK\n", "ERR unknown_station\n") {
        expect reply != "OK\n"
      } else {
        expect answers == ("ERR unknown_station\n", "OK\n") and reply != "ERR unavailable\n"
      }

      expect ask("operator", "RENAME s1 s1-new") == "OK\n"
      if not Seen.confirmed.has("s3") { report("s3") }
      wait(7s)
      while work("cy") {}
    })

    expect ask("audit", "STATION s1 50.1 0") == "ERR name_taken\n"
    expect ask("audit", "STATUS") == "OK short=0 ready=0 lent=0\n"
    for bundle in Seen.bundles { expect ask("audit", "SHOW {id_of(bundle)}") == bundle }
    for name in ["s0", "s1-new", "s2", "s3"] {
      expect neighbors_in(settled_bundle(name)).map(other => network[position(other)])
        == network.filter(other => is_in_range(other, name))
    }
  })
}
