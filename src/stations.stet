// The stations of the network. One is never moved, renamed or removed, so its id always means the
// same station.
import bytes { Bytes }
import ./places { Place }
import ./refusal { Refusal }

pub const max_stations = 10_000

pub type StationId = u16 where it < max_stations
pub type Name = Text where is_name(it)

fn is_name(text: Str) -> Bool {
  1 <= text.size <= 32 and text.bytes.all(c => c is 'a'..='z' | 'A'..='Z' | '0'..='9' | '-' | '_')
}

pub data Station { name: Name, place: Place }
pub Station is Bytes

pub type Stations {
  pub readonly all: List<Station> = [],  // A station's id is its position here.
  ids: Map<Text, StationId> = Map(),
}
  claim @all.size <= max_stations
  claim every name, id in @ids { id < @all.size and @all[id].name == name }
  claim every id, station in @all { @ids.get(station.name) == id }

  // **Stations stay put.** So the names and distances in a released bundle stay true.
  claim every method { (old @all).is_prefix_of(@all) }

pub fn Stations.new() -> Stations { Stations {} }

// Adding the same station again does nothing, so a client can safely retry.
pub fn Stations.add(edit self, station: Station) {
  claim if succeeds { @all.has(station) } else { @all == old @all }

  if @ids.get(station.name) is some(id) {
    if @all[id].place != station.place { fail Refusal.name_taken }
    return
  }

  @ids[station.name] = StationId.of(@all.size) else fail Refusal.too_many_stations
  @all.push(station)
}

pub fn Stations.id_of(self, name: Str) -> StationId {
  claim succeeds == any station in @all { station.name == name }
  claim if succeeds { result < @all.size and @all[result].name == name }

  @ids.get(name) else fail Refusal.unknown_station
}

pub fn Stations.name_of(self, id: StationId) -> Str { @all[id].name }
