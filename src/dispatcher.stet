// All that the server knows, and the rules for changing it. Nothing here waits or reads a clock.
import bytes { Bytes }
import server/state_machine
import ./stations { Station, Stations }

pub type Dispatcher { pub readonly stations: Stations = Stations() }

pub fn Dispatcher.new() -> Dispatcher { Dispatcher {} }

pub fn Dispatcher.add_station(edit self, station: Station) { @stations.add(station) }

// ## Snapshots

pub type Row = station(Station)
pub Row is Bytes

pub Dispatcher is state_machine.InRows {
  Row = Row

  fn each_row(self, save: fn(take Row)) {
    for station in @stations.all { save(:station(station)) }
  }

  fn restore(edit self, row: Row) {
    match row {
      :station(station) => @stations.add(station) catch _ { panic("it was accepted before") }
    }
  }
}
