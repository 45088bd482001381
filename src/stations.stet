// The stations of the network. One is never moved or removed, so its id always means the same
// station, whatever it's called.
import bytes { Bytes }
import ./places { Place }
import ./refusal { Refusal }

pub const max_stations = 10_000
pub const max_name_size = 32

pub type StationId = u16 where it < max_stations
pub type Name = Text where is_name(it)

fn is_name(text: Str) -> Bool {
  1 <= text.size <= max_name_size
    and text.bytes.all(c => c is 'a'..='z' | 'A'..='Z' | '0'..='9' | '-' | '_')
}

pub data Station { name: Name, place: Place }
pub Station is Bytes

pub type Stations {
  pub readonly all: List<Station> = [],  // A station's id is its position here.
  ids: Map<Text, StationId> = Map(),
  pub readonly former_names: Map<Name, StationId> = Map(),  // Each stays reserved for its station.
}
  claim @all.size <= max_stations
  claim every name, id in @ids { id < @all.size and @all[id].name == name }
  claim every id, station in @all { @ids.get(station.name) == id }

  claim every name, id in @former_names { id < @all.size and not @ids.has(name) }

  // **No name ever stands for two stations.** Once it has an owner, it keeps that one.
  claim every method { keeps_owners(old self, self) }

  // **Stations stay put.** So the distances in a released bundle stay true.
  claim every method { stay_put(old @all, @all) }
  claim every method except [rename] { (old @all).is_prefix_of(@all) }

pub spec fn keeps_owners(before: Stations, after: Stations) -> Bool {
  (every id, station in after.all { after.owner_of(station.name) == id }) and every name: Name {
    if before.owner_of(name) is some(id) { after.owner_of(name) == id }
  }
}

pub spec fn stay_put(before: [Station], after: [Station]) -> Bool {
  before.size <= after.size and every id, station in before { after[id].place == station.place }
}

pub fn Stations.new() -> Stations { Stations {} }

// Adding the same station again does nothing, so a client can safely retry.
pub fn Stations.add(edit self, station: Station) {
  claim if succeeds { @all.has(station) } else { @all == old @all }
  claim if (old @former_names).has(station.name) { fails :name_taken }

  if @former_names.has(station.name) { fail Refusal.name_taken }
  if @ids.get(station.name) is some(id) {
    if @all[id].place != station.place { fail Refusal.name_taken }
    return
  }

  @ids[station.name] = StationId.of(@all.size) else fail Refusal.too_many_stations
  @all.push(station)
}

// Returns the station that was renamed. That's none for a repeat, which does nothing, so a client
// can safely retry.
pub fn Stations.rename(edit self, from: Name, to: Name) -> StationId? {
  claim succeeds == (old self).accepts_rename(from, to)
  claim if succeeds { (result is none) == (old self).has_renamed(from, to) }
  claim if fails or result is none { identical(self, old self) }

  // Just that station's name changes, and just `to` gains an owner.
  claim @all.size == old @all.size
  claim if succeeds and result is some(id) {
    id < @all.size
      and (old @all)[id].name == from
      and @all[id].name == to
      and every other, station in old @all { other == id or @all[other] == station }
  }

  claim every name: Name { name == to or @owner_of(name) == (old self).owner_of(name) }

  if @ids.get(to) is some(holder) and @owner_of(from) == holder { return none }
  id = @id_of(from)
  if @owner_of(to) is some(owner) and owner != id { fail Refusal.name_taken }

  @ids.swap_remove(from)
  @former_names[from] = id
  @former_names.swap_remove(to)
  @ids[to] = id
  @all[id].name = to
  id
}

// The station that's now called `to` is or ever was called `from`.
pub spec fn Stations.has_renamed(self, from: Name, to: Name) -> Bool {
  any id, station in @all { station.name == to and @owner_of(from) == id }
}

// It's a repeat, or a station is now called `from` and no other is or ever was called `to`.
pub spec fn Stations.accepts_rename(self, from: Name, to: Name) -> Bool {
  @has_renamed(from, to)
    or any id, station in @all { station.name == from and (@owner_of(to) else id) == id }
}

pub fn Stations.restore_former_name(edit self, id: StationId, name: Name) {
  require id < @all.size and @owner_of(name) is none

  @former_names[name] = id
}

// The station that is or ever was called `name`.
fn Stations.owner_of(self, name: Name) -> StationId? { @ids.get(name) else @former_names.get(name) }

pub fn Stations.id_of(self, name: Str) -> StationId {
  claim succeeds == any station in @all { station.name == name }
  claim if succeeds { result < @all.size and @all[result].name == name }

  @ids.get(name) else fail Refusal.unknown_station
}

pub fn Stations.name_of(self, id: StationId) -> Str { @all[id].name }
