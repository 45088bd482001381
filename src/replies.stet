// Words the replies that have more to say than OK, and sends them all. README.md describes them.
import error
import server/listener
import ./archive { Archive, BundleId }
import ./bundles { StationHour }
import ./dispatcher { Dispatcher, Status }
import ./refusal { Refusal }
import ./spans
import ./stations { StationId, Stations }

type Billionths = Decimal(9)

const piece_size = 16_384

// The most bytes that each part of a long reply can take, with the space or newline before it.
const name_size = 1 + stations.max_name_size
const neighbor_size = name_size + " reading=-1000000.00 meters=20100000 weight=1.000000000".size
const history_entry_size = " 9223372036854775807=suspect".size
const span_size = " 9999-12-31T23..9999-12-31T23".size
const heading_size = 256  // A bundle's first line is under 200, even if each number is the longest.

expect (name_size, neighbor_size, history_entry_size, span_size) == (33, 88, 28, 29)

// A long reply goes in pieces, since a connection that holds much memory is ended if that's short.
pub fn send(edit connection: listener.Connection, reply: Str) {
  var rest = reply.bytes
  while rest.size > piece_size {
    connection.send(rest[..piece_size])
    connection.flush()
    rest = rest[piece_size..]
  }

  connection.send(concat([rest, "\n"]))
  connection.flush()  // The next request may wait a long time.
}

// Each reply that can be long has a function like this, for the most bytes that it can take.
pub fn bundle_size(released: Archive, id: BundleId) -> Size {
  heading_size + neighbor_size * (released.bundles.get(id)?.neighbors.size else 0)
}

// A released bundle has to read the same for good, so this isn't given today's rules or reports.
pub fn bundle(released: Archive, network: Stations, id: BundleId) -> Text {
  found = released.bundles.get(id) else fail Refusal.unknown_bundle
  subject = found.subject
  earlier_checks = released.history(subject).count(other => other < id)

  var reply = reserved("BUNDLE", bundle_size(released, id))
  reply.add(" {id} {name_in(released, network, id, subject.station)} {subject.hour.text()}")
  reply.add(" check={earlier_checks + 1} reading={found.reading} estimate={found.estimate}")
  reply.add(" tolerance={found.rules.tolerance} strays={yes_or_no(found.strays())}")
  reply.add(" neighbors={found.neighbors.size}")
  for at, neighbor in found.neighbors {
    reply.add("\n{name_in(released, network, id, neighbor.station)} reading={neighbor.reading}")
    reply.add(" meters={neighbor.distance} weight={Billionths.units(found.weights[at])}")
  }

  reply
}

// What a station was called when that bundle was released.
fn name_in(released: Archive, network: Stations, id: BundleId, station: StationId) -> Str {
  claim result == (released.name_kept(id, station) else network.all[station].name)

  released.name_at_release(id, station) else network.name_of(station)
}

// The reading comes from the bundle that was flagged, since a later correction hasn't been checked.
pub fn published(state: Dispatcher, subject: StationHour) -> Text {
  id = state.archive.published(subject) else fail Refusal.unchecked
  reading = state.archive.bundles[id].reading
  recheck = yes_or_no(state.awaits_recheck(subject))
  "OK reading={reading} flag={state.archive.flags[id].name} bundle={id} recheck={recheck}"
}

pub fn history_size(state: Dispatcher, subject: StationHour) -> Size {
  "OK".size + history_entry_size * state.archive.history(subject).size
}

pub fn history(state: Dispatcher, subject: StationHour) -> Text {
  var reply = reserved("OK", history_size(state, subject))
  for id in state.archive.history(subject) {
    reply.add(" {id}={state.archive.flags.get(id)?.name else "none"}")
  }

  reply
}

pub fn excluded_spans_size(state: Dispatcher, station: StationId) -> Size {
  "OK".size + span_size * (state.reject_list.by_station.get(station)?.all.size else 0)
}

pub fn excluded_spans(state: Dispatcher, station: StationId) -> Text {
  var reply = reserved("OK", excluded_spans_size(state, station))
  for span in state.reject_list.spans_of(station) {
    reply.add(" {span.first.text()}..")
    if span.last != spans.no_end { reply.add(span.last.text()) }
  }

  reply
}

pub fn excluded_stations_size(state: Dispatcher) -> Size {
  "OK".size + name_size * state.reject_list.by_station.size
}

pub fn excluded_stations(state: Dispatcher) -> Text {
  var reply = reserved("OK", excluded_stations_size(state))
  for station in state.reject_list.stations() { reply.add(" {state.stations.name_of(station)}") }

  reply
}

pub fn status(counts: Status) -> Text {
  "OK short={counts.short} ready={counts.ready} lent={counts.lent}"
}

// The disk or the memory let a request down. The details go to the log, and not to the client.
pub fn failure(cause: error.Error) -> Text {
  Log.line("can't carry out a request: {cause}")
  if cause.had_no_effect() { "ERR unavailable" } else { "ERR unconfirmed" }
}

// Begins a reply that won't have to grow, which could take twice its size.
fn reserved(first_word: Str, size: Size) -> Text {
  var reply = ""
  reply.reserve(size)
  reply.add(first_word)
  reply
}

fn yes_or_no(answer: Bool) -> Str {
  if answer { "yes" } else { "no" }
}
