// Carries out each request on a Barrier, and words the reply.
import ./barrier { Barrier }
import ./declarations { Id, Seat }
import ./plan { Plan }
import ./protocol { Command, Query }
import ./terms { Name }

// Every command's reply ends with the status that it left.
pub fn run(edit barrier: Barrier, plan: Plan, caller: Name, command: Command) -> Text {
  var fields = List<Text>()
  match command {
    :start => barrier.start(plan, caller)
    :abort(run) => barrier.abort(plan, caller, run)
    :finish(run) => barrier.finish(plan, caller, run)
    :set(name, value) => {
      was_open = barrier.progress(plan).open
      withdrawn = barrier.set(plan, caller, name, value)
      fields.push("revision={barrier.setting(plan, name).revision}")
      fields.push(setback(withdrawn, was_open, barrier.progress(plan).open))
    }
    :ready(run, phase, lease, basis) => {
      id = barrier.declare(plan, run, Seat { phase, participant: caller }, lease, basis)
      fields.push("id={id}")
    }
    :renew(id) => barrier.renew(caller, id)
    :withdraw(id) => {
      was_open = barrier.progress(plan).open
      withdrawn = barrier.retract(plan, caller, id)
      fields.push(setback(withdrawn, was_open, barrier.progress(plan).open))
    }
  }

  fields.push(status(barrier, plan))
  "OK {fields.join(" ")}"
}

pub fn answer(barrier: Barrier, plan: Plan, query: Query) -> Text {
  match query {
    :status => "OK {status(barrier, plan)}"
    :get(name) => {
      setting = barrier.setting(plan, name)
      "OK revision={setting.revision} value={setting.value}"
    }
  }
}

fn setback(withdrawn: Set<Id>, was_open: Size, now_open: Size) -> Text {
  "withdrawn={list(withdrawn.keys())} back={was_open - now_open}"
}

fn status(barrier: Barrier, plan: Plan) -> Text {
  run = "run={barrier.run} state={barrier.stage.name}"
  if barrier.stage is not :running { return run }

  progress = barrier.progress(plan)
  open = plan.phases[..progress.open].map(phase => phase.name)

  // Once every phase is open, the group stays at the last.
  current = plan.phases[min(progress.open, plan.phases.size - 1)]
  "{run} phase={current.name} holding={list(progress.holding)} open={list(open)}"
}

fn list<T: Shown>(items: [T]) -> Text {
  if items.is_empty() { "-" } else { items.map(item => "{item}").join(",") }
}
