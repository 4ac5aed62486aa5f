// Carries out each request on a Barrier, and words the reply.
import ./barrier { Barrier }
import ./declarations { Seat }
import ./plan { Plan }
import ./protocol { Command, Query }
import ./terms { Name }

pub fn run(edit barrier: Barrier, plan: Plan, caller: Name, command: Command) -> Text {
  match command {
    :start => {
      barrier.start(plan, caller)
      "OK {status(barrier, plan)}"
    }
    :abort(run) => {
      barrier.abort(plan, caller, run)
      "OK {status(barrier, plan)}"
    }
    :set(name, value) => {
      barrier.set(plan, caller, name, value)
      "OK revision={barrier.setting(plan, name).revision}"
    }
    :ready(run, phase, lease) => {
      id = barrier.declare(plan, run, Seat { phase, participant: caller }, lease)
      "OK id={id} {status(barrier, plan)}"
    }
  }
}

pub fn answer(barrier: Barrier, plan: Plan, query: Query) -> Text {
  match query {
    :status => "OK {status(barrier, plan)}"
    :get(name) => {
      setting = barrier.setting(plan, name)
      "OK revision={setting.revision} value={setting.value}"
    }
  }
}

fn status(barrier: Barrier, plan: Plan) -> Text {
  run = "run={barrier.run} state={barrier.stage.name}"
  if barrier.stage is not :running { return run }

  progress = barrier.progress(plan)
  open = plan.phases[..progress.open].map(phase => phase.name)

  // Once every phase is open, the group stays at the last.
  current = plan.phases[min(progress.open, plan.phases.size - 1)]
  "{run} phase={current.name} holding={list(progress.holding)} open={list(open)}"
}

fn list<T: Shown>(items: [T]) -> Text {
  if items.is_empty() { "-" } else { items.map(item => "{item}").join(",") }
}
