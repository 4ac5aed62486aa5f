// Carries out each request on a Barrier, and words the reply.
import ./barrier { Barrier }
import ./plan { Plan }
import ./protocol { Command, Query }
import ./terms { Name }

pub fn run(edit barrier: Barrier, plan: Plan, caller: Name, command: Command) -> Text {
  match command {
    :start => {
      barrier.start(plan, caller)
      "OK {status(barrier)}"
    }
    :abort(run) => {
      barrier.abort(plan, caller, run)
      "OK {status(barrier)}"
    }
    :set(name, value) => {
      barrier.set(plan, caller, name, value)
      "OK revision={barrier.setting(plan, name).revision}"
    }
  }
}

pub fn answer(barrier: Barrier, plan: Plan, query: Query) -> Text {
  match query {
    :status => "OK {status(barrier)}"
    :get(name) => {
      setting = barrier.setting(plan, name)
      "OK revision={setting.revision} value={setting.value}"
    }
  }
}

fn status(barrier: Barrier) -> Text { "run={barrier.run} state={barrier.stage.name}" }
