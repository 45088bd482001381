// Lines, connections and shutdowns.
import server/scenarios { checkpoint, send_sigterm, set_disk_fault, wait, write_bytes }
import ./helpers { ask, receive, send, with_network, with_server }

with scenarios

test "a line that isn't a command closes the connection, and a bad argument doesn't" {
  with_server(() => {
    reply = write_bytes("stranger", "STATION ash\r\nHELLO\nSTATION ash 50 0\n", 1s)
    expect reply.bytes() == "ERR bad_arguments\nERR unknown_command\n"
    expect reply.is_closed()
    expect ask("STATION {"a".repeat(300)}") == "ERR line_too_long"
  })
}

test "a line may have 256 bytes" {
  with_server(() => {
    expect ask("STATUS".pad_end(256)) == "OK short=0 ready=0 lent=0"
    expect ask("STATUS".pad_end(257)) == "ERR line_too_long"
  })
}

test "a silent connection is closed after five minutes" {
  with_server(() => {
    expect ask("STATION ash 50 0", on: "quiet") == "OK"
    wait(290s)
    expect not write_bytes("quiet", "", 1s).is_closed()
    wait(20s)
    expect write_bytes("quiet", "", 1s).is_closed()
  })
}

test "a reply isn't held back while the next request waits" {
  with_server(() => { expect ask("STATION ash 50 0\nNEXT 30") == "OK" })
}

test "a reply isn't held back while the next request is saved" {
  with_network(() => {
    set_disk_fault(:slow(2s))
    expect ask("STATUS\nREPORT ash T09 10") == "OK short=0 ready=0 lent=0"
  })
}

test "a shutdown doesn't wait for an idle client" {
  with_server(() => {
    send(["STATION ash 50 0"])
    since = checkpoint()
    send_sigterm()
    expect since.exit_codes() == [0]
    expect checkpoint().at - since.at < 1000
  })
}

test "a shutdown answers a waiting worker" {
  with_server(() => {
    expect ask("NEXT 60", on: "worker") == ""
    since = checkpoint()
    send_sigterm()
    expect receive("worker") == "NONE"
    expect since.exit_codes() == [0]
  })
}
