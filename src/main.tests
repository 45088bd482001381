// These tests run the real main on a simulated network, disk and clock.
import tasks
import server/scenarios { checkpoint, power_loss, send_sigterm, start, write_bytes }

with scenarios

fn with_server(scene: fn()) {
  scenarios.run(main, settings: ["--listen", "127.0.0.1:8090", "--data", "data"], scene)
}

// Sends a line on the named connection, and returns what arrives within a second.
fn ask(connection: Str, line: Str) -> Text {
  write_bytes(connection, "{line}\n", 1s).bytes().utf8_lossy().trim_suffix("\n")
}

// A power loss leaves the log to be replayed, and SIGTERM leaves a snapshot.
fn restart(is_clean: Bool) {
  if is_clean { send_sigterm() } else { power_loss() }
  start([])
}

test "a station outlasts a restart" {
  with_server(() => {
    expect ask("before", "STATION ash 50 0") == "OK"
    restart(is_clean: each(true, false))
    expect ask("after", "STATION ash 51 0") == "ERR name_taken"
    expect ask("after", "STATION ash 50.0 0.0") == "OK"
  })
}

test "of the clients that ask for one name at once, only one gets it" {
  with_server(() => {
    replies = simulate(only: [], () => tasks.map_index(3, i => ask("c{i}", "STATION ash {i} 0")))
    expect replies.sorted() == ["ERR name_taken", "ERR name_taken", "OK"]
  })
}

test "a line that isn't a command closes the connection, and a bad argument doesn't" {
  with_server(() => {
    reply = write_bytes("a", "STATION ash\r\nHELLO\nSTATION ash 50 0\n", 1s)
    expect reply.bytes() == "ERR bad_arguments\nERR unknown_command\n"
    expect reply.is_closed()
    expect ask("b", "STATION {"a".repeat(300)}") == "ERR line_too_long"
  })
}

test "a shutdown doesn't wait for an idle client" {
  with_server(() => {
    expect ask("a", "STATION ash 50 0") == "OK"
    since = checkpoint()
    send_sigterm()
    expect since.exit_codes() == [0]
    expect checkpoint().at - since.at < 1000
  })
}
