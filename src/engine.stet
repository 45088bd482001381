// Runs commands on the Dispatcher, one at a time, and saves each before its caller gets the reply.
import error
import server/state_machine
import ./bundles { Rules }
import ./commands { Command, Loan }
import ./dispatcher { Dispatcher }
import ./memory { BudgetedCommand }
import ./queries { Query, Reply }
import ./rationing
import ./refusal { Refusal }
import ./units { Hour }

// What the server counts for its own use.
pub type Count = ready | unfinished_hours(limit: Hour, rules: Rules)

// A state machine has one type for all that reads it, and one for the results. Only `reply_to` and
// `count` use these, so their callers each see just their own kind.
pub type Read = for_client(query: Query, max_reply_size: Size) | for_server(Count)
pub type ReadResult = for_client(Reply) | refused(Refusal) | for_server(Size)

pub shared port Engine =
  state_machine.Machine<Dispatcher, BudgetedCommand, Read, Loan?, Refusal, ReadResult>

// Loads what's saved in `folder`, and answers commands under `rules` for as long as `serve` runs.
// It fails before it forgets or serves anything if it has no room for the rules.
pub fn run(folder: Path, rules: Rules, forget_before: Hour?, serve: concurrent fn()) {
  with_saved_state(folder, rules, () => {
    maintain(:set_rules(rules))
    if forget_before is some(limit) { forget(:forget_before(limit)) }
    serve()
  })
}

// Drops the hours before `limit` from what's saved in `folder`, ahead of `run`. That then loads
// just what's left, which frees the most room: a collection keeps its size as it empties, and one
// that's shrunk to fit doubles at the next report.
pub fn drop_unfinished(folder: Path, rules: Rules, limit: Hour) {
  with Engine = state_machine.new() {
    with_saved_state(folder, rules, () => {
      unfinished = count(:unfinished_hours(limit, rules))
      forget(:drop_before(limit))
      Log.line("unfinished hours dropped: {unfinished}")
    })
  }
}

// `rules` are only for a new folder.
fn with_saved_state(folder: Path, rules: Rules, work: concurrent fn() fails error.Error) {
  max_reply_size = memory.short_reply_size()
  state_machine.run(
    Engine,
    folder,
    () => Dispatcher(rules),
    state_machine.Config<BudgetedCommand> { may_grow: memory.needs_room },
    execute: (state, budgeted) => commands.apply(edit state, budgeted.command, max_reply_size),
    look_up: carry_out,
    serve: work,
    precheck: (state, budgeted) => {
      commands.refuse_idle(state, budgeted.command)
      if not memory.fits(state, budgeted) { fail Refusal.no_room }
    },
  )
}

// The hours stay on the disk until a snapshot replaces them. One is taken even if there's nothing
// new to forget, since an earlier start may have crashed before its own.
fn forget(command: Command) {
  maintain(command)
  if not state_machine.snapshot_now(Engine) {
    Log.line("can't save a snapshot, so forgotten hours may still be on the disk")
  }
}

// Returns once the command is on disk.
pub fn execute(command: Command) -> ignorable Loan? {
  // **No report is from the future.** Its hour begins within an hour of what the clock says.
  claim before state_machine.execute<Dispatcher, BudgetedCommand, Read, Loan?>(_, sent) {
    if sent.command is :report(_, hour, _) {
      last Clock.now() returned now and Int(hour) * 3600 <= now.seconds() + 3600
    }
  }

  // Nor is either hour of an exclusion or an inclusion.
  claim before state_machine.execute<Dispatcher, BudgetedCommand, Read, Loan?>(_, sent) {
    if sent.command is :exclude(_, first, end) | :include(_, first, end) {
      last Clock.now() returned now
        and Int(first) * 3600 <= now.seconds() + 3600
        and Int(end else first) * 3600 <= now.seconds() + 3600
    }
  }

  // This isn't left to `apply`, since a restart runs that again, perhaps with the clock set back.
  if commands.latest_hour_in(command) is some(hour) and hour.start() > Clock.now() + 1h {
    fail Refusal.future_hour
  }

  rationing.run_with_budget(command, budgeted => state_machine.execute(Engine, budgeted))
}

// Runs one of the server's own commands. It's no failure if there's nothing to do.
pub fn maintain(command: Command) {
  execute(command) catch Refusal(_) { return }
}

// It shows nothing that a crash could undo.
pub fn reply_to(query: Query, max_size: Size) -> Reply {
  match state_machine.look_up(Engine, :for_client(query, max_size)) {
    :for_client(reply) => reply
    :refused(reason) => fail reason
    :for_server(_) => panic("a client's read gets a client's result")
  }
}

pub fn count(what: Count) -> Size {
  :for_server(number) = state_machine.look_up(Engine, :for_server(what))
    else panic("the server's read gets the server's result")
  number
}

fn carry_out(state: Dispatcher, request: Read) -> ReadResult {
  match request {
    :for_client(query, max_size) => {
      reply = queries.answer(state, query, max_size) catch reason { return :refused(reason) }
      :for_client(reply)
    }
    :for_server(:ready) => :for_server(state.status().ready)
    :for_server(:unfinished_hours(limit, rules)) =>
      :for_server(state.count_unfinished(limit, rules))
  }
}
