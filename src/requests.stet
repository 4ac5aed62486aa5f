// Carries out one request on the shared barrier, at once or in its turn.
import tasks
import server/listener
import ./arrivals { Arrival }
import ./barrier { Barrier }
import ./commands
import ./link { Link }
import ./live
import ./places { Place }
import ./plan { Plan }
import ./protocol { Command, Query }
import ./turns
import ./values { Name }
import ./watching { Watcher }

// A connection has no limit on memory but this and those of its inbox and outbox, since one that
// stopped its task would lose the aborts that it had waiting.
const board_limits = tasks.Limits { cpu: :per_slice(10s), memory: 64 << 20 }

// Since the last wait for a turn, this barrier has been read and its leases have been checked.
spec fn is_fresh(barrier: Frozen<Barrier>) -> Bool {
  live.was_read_and_checked(barrier)
    and after turns.ask returned _ { live.was_read_and_checked(barrier) }
}

pub fn respond(
  edit link: Link,
  plan: Plan,
  caller: Name,
  arrival: Arrival,
  edit watcher: Watcher?,
) -> Text {
  // Only the line's own command is run, on a barrier that has just been given the time.
  claim before commands.run(barrier, _, name, command) {
    name == caller
      and protocol.parse(arrival.line) returns request
      and request == :command(command)
      and any live.read_clock() returned now { barrier.now == now }
  }

  claim before turns.ask(name, command) {
    name == caller and protocol.parse(arrival.line) returns request and request == :command(command)
  }

  // SET, UNSET, START and FINISH always take turns, and no other request waits for one.
  claim before commands.run(_, _, _, command) { command is not (:set(_, _) | :start | :finish(_)) }
  claim before turns.ask(_, command) { command is :set(_, _) | :start | :finish(_) }

  // What the command leaves becomes the shared barrier.
  claim after commands.run(barrier, _, _, _) returned _ { live.was_kept(barrier) }

  // The reply is that command's outcome, and then a status.
  claim if succeeds and protocol.parse(arrival.line) returns :command(_) {
    any live.current() returned barrier {
      status = " " + commands.status_of(barrier, plan)
      (any commands.run(_, _, _, _) returned outcome { result == outcome + status })
        or any turns.ask(_, _) returned outcome { result == outcome + status }
    }
  }

  // However long it waited for its turn, a status or an answer is from after the wait.
  claim if succeeds and protocol.parse(arrival.line) returns :command(_) {
    any live.current() returned barrier {
      is_fresh(barrier) and result.ends_with(commands.status_of(barrier, plan))
    }
  }

  claim if succeeds and arrival.work is :query(query) {
    any live.current() returned barrier {
      is_fresh(barrier)
        and commands.answer(barrier, plan, query) returns answer
        and answer == result
    }
  }

  match arrival.work {
    :query(query) => answer_query(live.current(), plan, query)
    :watch => {
      watcher = Watcher()
      "OK"
    }
    :at_once(command) | :stop(command, _) => {
      outcome = run_at_once(plan, caller, command)
      commands.with_status(outcome, live.current(), plan)
    }
    :turn(command, place) => {
      outcome = take_turn(edit link, place, caller, command)
      commands.with_status(outcome, live.current(), plan)
    }
    :overtaken => fail listener.EndReason.full
    :refused(reason) => fail reason
  }
}

pub fn run_at_once(plan: Plan, caller: Name, command: Command) -> Text {
  live.change(barrier => commands.run(edit barrier, plan, caller, command))
}

fn answer_query(barrier: Frozen<Barrier>, plan: Plan, query: Query) -> Text {
  claim if succeeds {
    commands.answer(barrier, plan, query) returns answer and answer == result
  }

  if query is not :board { return commands.answer(barrier, plan, query) }

  tasks.isolated(
    limits: board_limits,
    () => commands.answer(barrier, plan, query),
  ) catch tasks.StopReport(report) {
    Log.line("can't make a board: {report}")
    fail listener.EndReason.aborted
  }
}

// The connection is read meanwhile, so that the requests behind this one get their places.
fn take_turn(edit link: Link, place: Place, caller: Name, command: Command) -> Text {
  claim before turns.ask { Place.wait_until_first returned true }
  claim if succeeds { turns.ask returned result }

  (_, outcome) = tasks.all(
    () => link.keep_moving(),
    () => {
      if not place.wait_until_first() { fail listener.EndReason.draining }
      done = turns.ask(caller, command)
      tasks.cancel_siblings()
      done
    },
  )

  outcome
}
