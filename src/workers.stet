// Workers wait in line here until a bundle is ready, and are served in the order that they came.
import error
import tasks
import server/listener
import server/state_machine
import server/waiters { Waiters }
import ./archive { BundleId }
import ./commands { Loan }
import ./engine
import ./hand_outs { HandOut, HandOuts }
import ./long_replies
import ./refusal { Refusal }
import ./replies

const line_key = "bundles"  // Any worker can take any bundle, so there's one line.

// How far a lease's start may be from its bundle's hand-over before it's worth saving another.
const lease_slack = 250ms

pub type Line {
  waiting: Waiters = Waiters(),
  // It follows the engine's count, a moment behind, and only decides whom to wake.
  ready: Size = 0,
}

pub shared port Workers = Line { set_ready, is_empty, answer_waiter }

type Outcome = lent(HandOut, Loan) | failed(error.Error)

pub fn Line.new() -> Line { Line {} }

fn Line.set_ready(edit self, ready: Size) {
  @ready = ready
  @waiting.wake(line_key, ready)
}

fn Line.is_empty(self) -> Bool { @waiting.count() == 0 }

fn Line.answer_waiter(edit self, query: waiters.Query) -> waiters.Reply {
  ready = @ready
  @waiting.answer(query, _ => ready)
}

pub fn answer_next(edit connection: listener.Connection, timeout: Duration) {
  (hand_out, loan) = match wait_for_bundle(edit connection, timeout) {
    some(:lent(hand_out, loan)) => (hand_out, loan)
    some(:failed(failure)) => fail failure
    none => return replies.send(edit connection, "NONE")
  }

  long_replies.with_text(:bundle(loan.id), loan.reply, reply => {
    hand_over(edit connection, hand_out, loan.id, reply)
  }) catch error.Error(failure) {
    fail failure.as_partly_done()  // The bundle stays lent until its lease runs out.
  }
}

// The lease that was saved began with the hand-out. If that was a while ago, a new one is saved
// before the bundle is sent. On a slow disk that's late too, so another is saved as it's sent.
fn hand_over(edit connection: listener.Connection, hand_out: HandOut, id: BundleId, reply: Str) {
  start = renew_if_stale(id, hand_out.began)
  number = hand_out.number
  _ = tasks.all(
    () => replies.send(edit connection, reply),
    () => {
      _ = renew_if_stale(id, start) catch failure {
        if not tasks.is_canceled() { Log.line("can't renew a lease: {failure}") }
      }

      HandOuts.end(number)  // The sending takes as long as the worker likes.
    },
  )
}

// Returns when the lease now begins.
fn renew_if_stale(id: BundleId, start: Moment) -> Moment {
  now = Clock.now()
  if (now - start).abs() <= lease_slack { return start }
  engine.maintain(:renew_lease(id, now))
  now
}

fn wait_for_bundle(edit connection: listener.Connection, timeout: Duration) -> Outcome? {
  // The engine may have bundles that `ready` doesn't show yet. With nobody ahead, ask it for one.
  // Otherwise ask how many it has, since there may be more than those ahead can take.
  if Workers.is_empty() and take_bundle() is some(outcome) { return outcome }
  if not Workers.is_empty() { count_ready() }

  waiters.wait_in_queue(
    edit connection,
    [line_key],
    timeout,
    waiters.WaitOptions {},
    query => Workers.answer_waiter(query),
    _ => take_bundle(),
  )
}

// A failure is an outcome too, since returning none would have the waiter try again at once.
fn take_bundle() -> Outcome? {
  hand_out = HandOuts.begin(Clock.now())
  loan = engine.execute(:hand_out(hand_out.began)) catch e {
    match e {
      Refusal(_) => return none
      error.Error(failure) => return :failed(failure)
    }
  }

  :lent(hand_out, loan else panic("a hand-out that succeeds has a loan"))
}

fn count_ready() { Workers.set_ready(engine.count(:ready)) }

// Runs until the server stops. `lease` is how long a worker has to flag its bundle.
pub fn keep_supplied(lease: Duration) {
  _ = tasks.all(() => follow_engine(), () => expire_leases(lease))
}

fn expire_leases(lease: Duration) {
  while tasks.sleep(1s) is :woke {
    now = Clock.now()
    if HandOuts.has_slow_one(now, lease) { continue }
    engine.maintain(:expire_leases(now, lease)) catch failure {
      if not tasks.is_canceled() { Log.line("can't take back overdue bundles: {failure}") }
    }
  }
}

// Keeps the line told of how many bundles are ready.
fn follow_engine() {
  while not tasks.is_canceled() {
    state_machine.on_change().watch(watch => {
      count_ready() catch failure {
        if not tasks.is_canceled() {
          Log.line("can't count the bundles that are ready: {failure}")
        }
      }

      _ = watch.wait(1s)  // The time limit retries a count that failed.
    })
  }
}
