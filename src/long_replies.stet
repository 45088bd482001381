// A reply that's too long to be worded at once waits here for its turn at the memory.
import error
import runtime
import server/listener
import server/slots
import ./engine
import ./memory
import ./queries { Query, Reply }

const max_wait = 10s

// Passes the text of `reply` to `send`. If it was too long, `query` is asked again in its turn.
pub fn with_text(query: Query, reply: Reply, send: fn(Str) fails listener.EndReason | error.Error) {
  match reply {
    :worded(text) => send(text)
    :too_long(size) => slots.run_when_free_by_size(
      "long replies",
      size,
      memory.room_for_long_replies(),
      max_wait,
      () => send(word(query, size)),
    ) else fail error.unavailable("other long replies are taking the memory")
  }
}

// It allows for a list that has grown a little since it was measured.
fn word(query: Query, size: Size) -> Frozen<Text> {
  allowed = size + memory.short_reply_size()
  _reservation = runtime.reserve(allowed) else fail error.new(507, "there's no room for its reply")
  :worded(text) =
    engine.reply_to(query, allowed) else fail error.unavailable("its reply kept growing")
  text
}
