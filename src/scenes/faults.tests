// Stations and workers act at once on the real server, while Stet reorders its tasks, kills it,
// cuts the power and breaks the disk.
import tasks
import server/scenarios { close, power_loss, start, wait, write_bytes }
import ../main

const hour = "2027-01-07T09"
const min_neighbors = 2

// The stations are a tenth of a degree apart, and the radius reaches two of them each way.
const network: List<Text> = ["s0", "s1", "s2", "s3"]

const flags: List<Text> = [
  "--listen=127.0.0.1:8090",
  "--data=data",
  "--radius=25000",
  "--min-neighbors={min_neighbors}",
  "--lease=5s",
]

fn is_in_range(a: Str, b: Str) -> Bool { 1 <= (position(a) - position(b)).abs() <= 2 }

// A station that's renamed gets "-new" after its name.
fn position(name: Str) -> Int {
  network.find(name.trim_suffix("-new")) else panic("there's no station {name}")
}

// What the clients have seen. It outlasts the server's crashes.
shared type Sightings {
  sent: Set<Text> = Set(),       // The stations that have begun to send their report.
  confirmed: Set<Text> = Set(),  // Those that were told OK.
  bundles: List<Text> = [],
  flagged: Set<Text> = Set(),  // The ids of the bundles whose flag got an OK.
}

shared port Seen = Sightings { note_sent, note_confirmed, note_bundle, note_flagged }

fn Sightings.note_sent(edit self, name: Str) { @sent.add(name) }
fn Sightings.note_confirmed(edit self, name: Str) { @confirmed.add(name) }
fn Sightings.note_bundle(edit self, bundle: Str) { @bundles.push(bundle) }
fn Sightings.note_flagged(edit self, id: Str) { @flagged.add(id) }

with scenarios, Seen = Sightings {}

fn word(line: Str, at: Int) -> Text { line.words().get(at) else panic("{line} is too short") }
fn id_of(bundle: Str) -> Text { word(bundle, 1) }
fn station_of(bundle: Str) -> Text { word(bundle, 2) }
fn neighbors_in(bundle: Str) -> List<Text> { bundle.lines()[1..].map(line => word(line, 0)) }

fn no_bundle_is_short() -> Bool {
  Seen.bundles.all(bundle => {
    names = neighbors_in(bundle)
    Set.of(names.map(name => position(name))).size >= min_neighbors
      and names.all(name => Seen.sent.has(network[position(name)]))
      and names.all(name => is_in_range(name, station_of(bundle)))
  })
}

// ## The clients

// Unlike the other scenes' `ask`, this gives each line its own connection, so a crash or a late
// reply can't upset the next one. It keeps the newline, which shows that a reply is whole.
fn call(client: Str, line: Str) -> Text {
  reply = write_bytes(client, "{line}\n", 4s).bytes().utf8_lossy()
  close(client)
  reply
}

fn try_to_report(name: Str) {
  Seen.note_sent(name)
  if call(name, "REPORT {name} {hour} 10") == "OK\n" { Seen.note_confirmed(name) }
}

// Takes a bundle and flags it. Returns false if it didn't get one.
fn work(worker: Str) -> Bool {
  bundle = call(worker, "NEXT 2")
  if not bundle.starts_with("BUNDLE ") { return false }
  Seen.note_bundle(bundle)
  if call(worker, "FLAG {id_of(bundle)} good") == "OK\n" { Seen.note_flagged(id_of(bundle)) }
  true
}

// ## The steps that each test takes

// Registers the stations and runs `scene`. Then it audits the results, given the names that the
// stations have by then and those that are excluded.
fn run_and_audit(names: [Text], excluded: [Text], scene: fn()) {
  scenarios.run(main.main, settings: flags, () => {
    for at, name in network { expect call("setup", "STATION {name} 50.{at} 0") == "OK\n" }
    always(no_bundle_is_short, scene)
    audit(names, excluded)
  })
}

// Once one bundle has been checked, the operator's request races with the last report and two
// workers. Then the power fails. Returns the request's reply, if it got one.
fn race_with(request: Str) -> Text {
  for name in ["s0", "s1", "s2"] { try_to_report(name) }
  expect work("ann")
  (reply, _, _) = simulate(
    () => tasks.all(
      () => call("operator", request),
      () => try_to_report("s3"),
      () => tasks.map(["ann", "bo"], worker => work(worker)),
    )
  )

  cut_the_power()
  reply
}

fn cut_the_power() {
  power_loss()
  start([])
}

// Only the stations that heard no OK try again.
fn repeat_unconfirmed_reports() {
  for name in network {
    if not Seen.confirmed.has(name) { try_to_report(name) }
  }

  expect Seen.confirmed.size == network.size
}

// No flag that was confirmed has been lost. One worker does what's left, once the leases run out.
fn finish_the_work() {
  for id in Seen.flagged.keys() {
    expect call("audit", "FLAG {id} bad") == "ERR already_flagged\n"
  }

  wait(7s)
  while work("cy") {}
}

// No work is left, and no bundle has changed. Each reading ends up checked against all of its
// neighbors that aren't excluded.
fn audit(names: [Text], excluded: [Text]) {
  expect call("audit", "STATUS") == "OK short=0 ready=0 lent=0\n"
  for bundle in Seen.bundles { expect call("audit", "SHOW {id_of(bundle)}") == bundle }
  for name in names {
    // A bundle from before a rename has the former name.
    used = neighbors_in(settled_bundle(name))
      .map(other => if names.has(other) { other } else { "{other}-new" })
    expect used == names.filter(other => is_in_range(other, name) and not excluded.has(other))
  }
}

// The bundle that's published for a station, which has to be good and have no recheck pending.
fn settled_bundle(name: Str) -> Text {
  published = call("audit", "PUBLISHED {name} {hour}")
  expect published.starts_with("OK reading=10.00 flag=good ") and published.ends_with("=no\n")
  call("audit", "SHOW {word(published, 3).trim_prefix("bundle=")}")
}

// ## The tests

test "whatever fails, no bundle is short of neighbors, changed or lost" {
  run_and_audit(network, excluded: [], () => {
    try_to_report("s0")
    simulate(() => {
      _ = tasks.all(
        () => tasks.map(["s1", "s2", "s3"], name => try_to_report(name)),
        () => tasks.map(["ann", "bo"], worker => work(worker)),
      )
    })

    repeat_unconfirmed_reports()
    cut_the_power()
    finish_the_work()
  })
}

// Without s0 every station still has two neighbors.
test "whatever fails, an exclusion or an inclusion is all or nothing, and the results follow it" {
  excludes = each(true, false)
  run_and_audit(network, excluded: if excludes { ["s0"] } else { [] }, () => {
    request = "{if excludes { "EXCLUDE" } else { "INCLUDE" }} s0 {hour}"
    wanted = if excludes { "OK {hour}..\n" } else { "OK\n" }
    if not excludes { expect call("setup", "EXCLUDE s0 {hour}") == "OK\n" }

    reply = race_with(request)
    if call("audit", "EXCLUDED s0") != wanted {
      expect reply != "OK\n"
      expect call("operator", request) == "OK\n"
    } else {
      expect reply != "ERR unavailable\n"
    }

    repeat_unconfirmed_reports()
    finish_the_work()
  })
}

test "whatever fails, a rename is all or nothing, and no bundle is changed or lost" {
  run_and_audit(["s0", "s1-new", "s2", "s3"], excluded: [], () => {
    reply = race_with("RENAME s1 s1-new")
    answers = (call("audit", "EXCLUDED s1"), call("audit", "EXCLUDED s1-new"))
    if answers == ("OK\n", "ERR unknown_station\n") {
      expect reply != "OK\n"
    } else {
      expect answers == ("ERR unknown_station\n", "OK\n") and reply != "ERR unavailable\n"
    }

    expect call("operator", "RENAME s1 s1-new") == "OK\n"
    repeat_unconfirmed_reports()
    finish_the_work()
    expect call("audit", "STATION s1 50.1 0") == "ERR name_taken\n"
  })
}
