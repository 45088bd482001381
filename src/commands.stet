// The changes that a client or the server itself can make to the Dispatcher. Each is saved in the
// log, and a restart may apply it again, so nothing here waits or reads a clock.
import bytes { Bytes }
import ./archive { BundleId, Flag }
import ./bundles { Rules }
import ./dispatcher { Dispatcher }
import ./queries { Reply }
import ./refusal { Refusal }
import ./spans { Span }
import ./stations { Name, Station }
import ./units { Hour, Reading }

pub type Command =
  | set_rules(Rules)
  | forget_before(Hour)
  | add_station(Station)
  | report(name: Name, hour: Hour, reading: Reading)
  | hand_out(now: Moment)
  | expire_leases(now: Moment, length: Duration)
  | set_flag(id: BundleId, flag: Flag)
  | drop_before(Hour)
  | exclude(name: Name, first: Hour, last: Hour?)
  | include(name: Name, first: Hour, last: Hour?)
  | rename(from: Name, to: Name)
  | renew_lease(id: BundleId, now: Moment)

pub Command is Bytes

// The answer to a hand-out. No other command has more to say than that it was done.
pub data Loan { id: BundleId, reply: Reply }

// The latest hour that a client's command names.
pub fn latest_hour_in(command: Command) -> Hour? {
  match command {
    :report(_, hour, _) => hour
    :exclude(_, first, last) | :include(_, first, last) => max(first, last else first)
    :add_station(_) | :rename(_, _) | :hand_out(_) | :set_flag(_, _) | :renew_lease(_, _) => none
    :set_rules(_) | :expire_leases(_, _) | :forget_before(_) | :drop_before(_) => none
  }
}

// Keeps the commands that usually change nothing out of the log. That also lets the server start on
// a full disk.
pub fn refuse_idle(state: Dispatcher, command: Command) {
  is_idle = match command {
    :set_rules(rules) => rules == state.rules
    :forget_before(limit) | :drop_before(limit) => state.has_forgotten_all_before(limit)
    :hand_out(_) => state.status().ready == 0
    :expire_leases(now, length) => state.leases.expired(now, length).is_empty()
    :add_station(_) | :rename(_, _) | :report(_, _, _) | :set_flag(_, _) => false
    :exclude(_, _, _) | :include(_, _, _) | :renew_lease(_, _) => false
  }

  if is_idle { fail Refusal.nothing_to_do }
}

pub fn apply(edit state: Dispatcher, command: Command, max_reply_size: Size) -> Loan? {
  // No other command drops unfinished work, and this one drops no more than it says.
  claim before Dispatcher.drop_before(_, limit) { command == :drop_before(limit) }

  match command {
    :set_rules(rules) => state.set_rules(rules)
    :forget_before(limit) => state.forget_before(limit)
    :drop_before(limit) => state.drop_before(limit)
    :add_station(station) => state.add_station(station)
    :rename(from, to) => state.rename(from, to)
    :report(name, hour, reading) => state.report(state.subject_of(name, hour), reading)
    :hand_out(now) => {
      id = state.hand_out(now) else fail Refusal.nothing_to_do
      return Loan { id, reply: queries.answer(state, :bundle(id), max_reply_size) }
    }
    :expire_leases(now, length) => state.expire_leases(now, length)
    :renew_lease(id, now) => state.renew_lease(id, now)
    :set_flag(id, flag) => state.set_flag(id, flag)
    :exclude(name, first, last) =>
      state.exclude(state.stations.id_of(name), Span.between(first, last))
    :include(name, first, last) =>
      state.include(state.stations.id_of(name), Span.between(first, last))
  }

  none
}
