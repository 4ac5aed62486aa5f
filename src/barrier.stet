// The barrier and its rules. Nothing here waits or reads a clock, and other modules can change a
// Barrier only through these methods.
import ./plan { Plan }
import ./refusal { Refusal }
import ./terms { Name, Setting, Value }

// `idle` means that no run has begun since the server started.
pub type Stage = idle | running | aborted

pub type Barrier {
  pub readonly run: Int,  // the number of the latest run, which may have ended
  pub readonly stage: Stage = :idle,
  pub readonly settings: Map<Name, Setting>,
}

pub fn Barrier.new(last_run: Int, take settings: Map<Name, Setting>) -> Barrier {
  Barrier { run: last_run, settings }
}

// ## Runs

pub fn Barrier.start(edit self, plan: Plan, caller: Name) {
  if not plan.operators.has(caller) { fail Refusal.forbidden }
  if @stage is :running { fail Refusal.running(@run) }
  @run += 1
  @stage = :running
}

pub fn Barrier.abort(edit self, plan: Plan, caller: Name, run: Int) {
  if not plan.operators.has(caller) { fail Refusal.forbidden }
  @check_run(run)
  @stage = :aborted
}

// A request names its run, so that one that arrives late can't act on the next.
fn Barrier.check_run(self, run: Int) {
  if @stage is not :running or run != @run { fail Refusal.wrong_run }
}

// ## Settings

pub fn Barrier.setting(self, plan: Plan, name: Name) -> Setting {
  if not plan.has_setting(name) { fail Refusal.no_such_setting(name) }
  @settings.get(name) else fail Refusal.unset(name)
}

// Giving a setting the value that it already has isn't a change.
pub fn Barrier.set(edit self, plan: Plan, caller: Name, name: Name, value: Value) {
  if not plan.has_setting(name) { fail Refusal.no_such_setting(name) }
  if not plan.may_set(caller, name) { fail Refusal.forbidden }
  if @settings.get(name)?.value == value { return }

  revision = (@settings.get(name)?.revision else 0) + 1
  @settings[name] = Setting { value, revision }
}
