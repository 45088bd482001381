// Runs commands on the Dispatcher, one at a time, and saves each before its caller gets the reply.
import bytes { Bytes }
import server/state_machine
import ./dispatcher { Dispatcher }
import ./refusal { Refusal }
import ./stations { Station }

pub type Command = add_station(Station)
pub Command is Bytes

pub shared port Engine = state_machine.Machine<Dispatcher, Command, (), Text, Refusal, ()>

// Loads what's saved in `folder`, and answers commands for as long as `serve` runs.
pub fn run(folder: Path, serve: concurrent fn()) {
  state_machine.run(
    Engine,
    folder,
    Dispatcher.new,
    execute: (state, command) => apply(edit state, command),
    look_up: (_, _) => (),
    serve: () => serve(),
  )
}

// Returns the reply, once the command is on disk.
pub fn execute(command: Command) -> Text { state_machine.execute(Engine, command) }

fn apply(edit state: Dispatcher, command: Command) -> Text {
  match command {
    :add_station(station) => state.add_station(station)
  }

  "OK"
}
