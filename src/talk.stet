// Handles one connection: it reads each line, carries it out, and sends the reply.
import error
import net
import server/listener
import ./engine
import ./long_replies
import ./memory
import ./refusal { Refusal }
import ./replies
import ./requests
import ./workers

const max_line_size = 256

pub const options: listener.Options = listener.Options {
  idle_timeout: 5m,
  request_read_timeout: 30s,
  shutdown_timeout: 4s,
}

pub fn handle_connection(edit connection: listener.Connection) {
  loop {
    connection.mark_idle()  // A shutdown doesn't wait for a connection that is between requests.
    line = connection.read_line(max_line_size)
    respond(edit connection, line) catch e {
      reply = match e {
        // The client may be speaking another protocol, so its later lines mustn't run as commands.
        Refusal(:unknown_command) => return connection.send("ERR unknown_command\n")
        Refusal(reason) => "ERR {reason.name}"
        error.Error(failure) => replies.failure(failure)
        listener.EndReason(reason) => fail reason
      }

      replies.send(edit connection, reply)
    }
  }
}

fn respond(edit connection: listener.Connection, line: [u8]) {
  match requests.parse(line) {
    :command(command) => {
      engine.execute(command)
      replies.send(edit connection, "OK")
    }
    :query(query) => {
      reply = engine.reply_to(query, memory.short_reply_size())
      long_replies.with_text(query, reply, text => replies.send(edit connection, text))
    }
    :next(timeout) => workers.answer_next(edit connection, timeout)
  }
}

// The listener calls this whenever a connection ends, unless handle_connection returned normally.
pub fn send_goodbye(socket: net.Conn, reason: listener.EndReason) {
  match reason {
    :full => _ = Net.write(socket, "ERR unavailable\n")
    :too_long => _ = Net.write(socket, "ERR line_too_long\n")
    :draining | :idle | :stopped(_) | :closed | :aborted => {}
  }
}
