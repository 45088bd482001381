// Gives each command its budget of memory. Those that need a large one take turns.
import error
import server/slots
import ./commands { Command, Loan }
import ./memory { BudgetedCommand }
import ./refusal { Refusal }

// Finding that a hand-out has no room can hold up every caller for seconds, and workers keep
// asking. So that answer stands for this many times as long as it took.
const pause_factor = 10

type Pause { until: MonotonicTime? = none }

shared port LargeHandOutPause = Pause { is_on, start }
default LargeHandOutPause = Pause {}

fn Pause.is_on(self, now: MonotonicTime) -> Bool { @until is some(end) and now < end }
fn Pause.start(edit self, until: MonotonicTime) { @until = until }

// Passes the command to `run` with a small budget. If that's refused with `no_room`, it waits its
// turn and tries again with all the room there is.
pub fn run_with_budget(
  command: Command,
  run: fn(BudgetedCommand) -> Loan? fails Refusal | error.Error,
) -> Loan? {
  run(memory.with_small_budget(command)) catch Refusal(:no_room) {
    slots.run_when_free("large commands", () => 1, forever, () => run_large(command, run))
      else fail error.stopped("it was canceled while it waited for its turn")
  }
}

fn run_large(
  command: Command,
  run: fn(BudgetedCommand) -> Loan? fails Refusal | error.Error,
) -> Loan? {
  began = Clock.monotonic()
  if command is :hand_out(_) and LargeHandOutPause.is_on(began) { fail no_room(command) }

  run(memory.with_whole_budget(command)) catch Refusal(:no_room) {
    if command is :hand_out(_) {
      LargeHandOutPause.start(until: began + (Clock.monotonic() - began) * pause_factor)
    }

    fail no_room(command)
  }
}

fn no_room(command: Command) -> error.Error {
  if command is :set_rules(_) {
    error.new(507, "the new rules need more memory, for all the readings that they make ready")
  } else {
    error.new(507, "it needs more memory than there is")
  }
}
