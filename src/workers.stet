// Workers wait in line here until a bundle is ready, and are served in the order that they came.
import error
import tasks
import server/listener
import server/state_machine
import server/waiters { Waiters }
import ./engine
import ./refusal { Refusal }
import ./replies

const line_key = "bundles"  // Any worker can take any bundle, so there's one line.

// `ready` follows the engine's count, a moment behind. It only decides whom to wake.
pub type Line { waiting: Waiters = Waiters(), ready: Size = 0 }

pub shared port Workers = Line { set_ready, is_empty, answer_waiter }

pub fn Line.new() -> Line { Line {} }

fn Line.set_ready(edit self, ready: Size) {
  @ready = ready
  @waiting.wake(line_key, ready)
}

fn Line.is_empty(self) -> Bool { @waiting.count() == 0 }

fn Line.answer_waiter(edit self, query: waiters.Query) -> waiters.Reply {
  ready = @ready
  @waiting.answer(query, _ => ready)
}

// Returns the reply to NEXT.
pub fn wait_for_bundle(edit connection: listener.Connection, timeout: Duration) -> Text {
  // The engine may have bundles that `ready` doesn't show yet. With nobody ahead, ask it for one.
  // Otherwise ask how many it has, since there may be more than those ahead can take.
  if Workers.is_empty() and take_bundle() is some(reply) { return reply }
  if not Workers.is_empty() { count_ready() }

  waiters.wait_in_queue(
    edit connection,
    [line_key],
    timeout,
    waiters.WaitOptions {},
    query => Workers.answer_waiter(query),
    _ => take_bundle(),
  ) else "NONE"
}

// A failure is a reply too, since returning none would have the waiter try again at once.
fn take_bundle() -> Text? {
  engine.execute(:hand_out(Clock.now())) catch e {
    match e {
      Refusal(_) => return none
      error.Error(failure) => replies.failure(failure)
    }
  }
}

fn count_ready() { Workers.set_ready(engine.status().ready) }

// Runs until the server stops. `lease` is how long a worker has to flag its bundle.
pub fn keep_supplied(lease: Duration) {
  _ = tasks.all(() => follow_engine(), () => expire_leases(lease))
}

fn expire_leases(lease: Duration) {
  while tasks.sleep(1s) is :woke {
    engine.maintain(:expire_leases(Clock.now(), lease)) catch failure {
      if not tasks.is_canceled() { Log.line("can't take back overdue bundles: {failure}") }
    }
  }
}

// Keeps the line told of how many bundles are ready.
fn follow_engine() {
  while not tasks.is_canceled() {
    state_machine.on_change().watch(watch => {
      count_ready() catch failure {
        if not tasks.is_canceled() {
          Log.line("can't count the bundles that are ready: {failure}")
        }
      }

      _ = watch.wait(1s)  // The time limit retries a count that failed.
    })
  }
}
