// The state that all connections share, and the rules that every save has to follow.
import tasks
import server/rules
import server/saved_state
import server/store
import ./barrier { Barrier }
import ./terms { Name, Setting }

// Only the settings and the number of the latest run are saved, so a restart ends the run. The
// barrier is in the store all the same, so that nobody sees a change to it before those are on
// disk.
pub type State {
  last_run: Int = 0,
  settings: store.Table<Name, Setting> = store.Table(),
  live: store.Table<Int, Frozen<Barrier>, store.Unsaved> = store.Table(),
}

const only_row = 0

// This is woken after each change.
pub const changed = tasks.Notify.new()

pub State is store.Tables

pub const database = saved_state.Database<State>.new()

pub State is saved_state.Stored {
  // This runs after every change, and nothing is saved if a rule is broken.
  fn rules(before: State, after: State, edit tx: saved_state.Tx) {
    tx.guard_rule("the number of the run never goes back", after.last_run >= before.last_run)

    revisions_rise = after.settings.all_changes(before.settings, (_, was, now) => {
      now is some(setting) and setting.revision > (was?.revision else 0)
    })

    tx.guard_rule("a setting is never removed, and each change raises its revision", revisions_rise)
  }
}

fn State.barrier(self) -> Frozen<Barrier> {
  @live.get(only_row) else Frozen.of(Barrier(@last_run, @settings.all().to_map()))
}

fn State.keep(edit self, take barrier: Barrier) {
  // The tables that are saved get the barrier's run and all of its settings.
  claim @last_run == barrier.run
  claim every name, setting in barrier.settings { @settings.row(name) == setting }
  claim @live.row(only_row) is some(kept) and identical(kept.value, barrier)

  @last_run = barrier.run
  for name, setting in barrier.settings {
    if @settings.get(name) != setting { @settings.put(name, setting) }
  }

  @live.put(only_row, Frozen.of(barrier))
}

// Claims name this function, since the store reads the clock too.
pub fn read_clock() -> MonotonicTime { Clock.monotonic() }

// Returns the barrier as the last change left it. Leases may have ended since, so don't report this
// to a client.
pub fn latest() -> Frozen<Barrier> { database.state().barrier() }

fn is_unexpired(barrier: Frozen<Barrier>) -> Bool {
  claim if result {
    every declaration in barrier.standing {
      any read_clock() returned now { now < declaration.expires }
    }
  } else {
    any declaration in barrier.standing {
      any read_clock() returned now { declaration.expires <= now }
    }
  }

  expiry = barrier.next_expiry() else return true
  read_clock() < expiry
}

// Since the last wait for the store, this barrier has been read and its leases have been checked.
pub spec fn is_fresh(barrier: Frozen<Barrier>) -> Bool {
  was_read_and_checked(barrier)
    and after saved_state.Database.change returned _ { was_read_and_checked(barrier) }
}

pub spec fn was_read_and_checked(barrier: Frozen<Barrier>) -> Bool {
  (any latest() returned seen { seen == barrier }) and is_unexpired(barrier) returned true
}

// Returns the barrier as of now. It waits only if it has to withdraw what has expired.
pub fn current() -> Frozen<Barrier> {
  claim if succeeds { is_fresh(result) }

  loop {
    if current_without_waiting() is some(barrier) { return barrier }
    _ = change(_ => "")
  }
}

// None if a lease has ended since the last change.
pub fn current_without_waiting() -> Frozen<Barrier>? {
  claim if result is some(barrier) {
    was_read_and_checked(barrier)
  } else {
    is_unexpired returned false
  }

  barrier = latest()
  if is_unexpired(barrier) { barrier } else { none }
}

// Waits behind the changes that have already been asked for, and fails if they can't be saved. Call
// it before a read, or a slow or broken disk could leave a phase looking open while a withdrawal
// was stuck.
pub fn catch_up() {
  database.change(rules.no_caller(), (_, _) => {})
}

// Runs `apply` on a copy of the barrier, and returns its reply once the result has been saved. If
// it fails, nothing changes.
pub fn change<E: Copy + Owned>(apply: pure fn(edit Barrier) -> Text fails E uses nothing) -> Text {
  saved_reply = database.change(rules.no_caller(), (state, _) => {
    var barrier = state.barrier().into_owned()
    barrier.advance_to(read_clock())
    reply = apply(edit barrier)
    state.keep(barrier)
    reply
  })

  changed.wake_all()
  saved_reply
}
