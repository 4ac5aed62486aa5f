// The barrier that all connections share. It's kept in memory, and nothing here waits.
import tasks
import ./barrier { Barrier }

pub shared port Live = LiveBarrier { get, put }

// This is woken after each change.
pub const changed = tasks.Notify.new()

pub type LiveBarrier { barrier: Frozen<Barrier> }

pub fn LiveBarrier.new(take barrier: Barrier) -> LiveBarrier {
  LiveBarrier { barrier: Frozen.of(barrier) }
}

fn LiveBarrier.get(self) -> Frozen<Barrier> { @barrier }

fn LiveBarrier.put(edit self, take barrier: Frozen<Barrier>) {
  @barrier = barrier
  changed.wake_all()
}

// Claims name this function, since the libraries read the clock too.
pub fn read_clock() -> MonotonicTime { Clock.monotonic() }

// Returns the barrier as the last change left it. Leases may have ended since, so don't report this
// to a client.
pub fn latest() -> Frozen<Barrier> { Live.get() }

fn is_unexpired(barrier: Frozen<Barrier>) -> Bool {
  claim if result {
    every declaration in barrier.standing {
      any read_clock() returned now { now < declaration.expires }
    }
  } else {
    any declaration in barrier.standing {
      any read_clock() returned now { declaration.expires <= now }
    }
  }

  expiry = barrier.next_expiry() else return true
  read_clock() < expiry
}

pub spec fn was_read_and_checked(barrier: Frozen<Barrier>) -> Bool {
  (any latest() returned seen { seen == barrier }) and is_unexpired(barrier) returned true
}

// Returns the barrier as of now, having withdrawn whatever has expired.
pub fn current() -> Frozen<Barrier> {
  claim was_read_and_checked(result)

  loop {
    barrier = latest()
    if is_unexpired(barrier) { return barrier }
    _ = change(_ => "")
  }
}

// Returns a copy of the barrier as of now.
pub fn draft() -> Barrier {
  var barrier = latest().into_owned()
  barrier.advance_to(read_clock())
  barrier
}

pub spec fn was_kept(barrier: Barrier) -> Bool {
  any Live.put(kept) returned _ { identical(kept.value, barrier) }
}

type Change<E> = pure fn(edit Barrier) -> Text fails E uses nothing

// Runs `apply` on a draft, which then replaces the barrier, and returns its reply. If it fails,
// nothing changes. It mustn't start a run or change a setting.
pub fn change<E>(apply: Change<E>) -> Text { change_as_saved(latest(), apply) }

// Like `change`, but `apply` has to leave the run and the settings of `saved`, which are on disk.
pub fn change_as_saved<E>(saved: Barrier, apply: Change<E>) -> Text {
  var barrier = draft()
  reply = apply(edit barrier)
  if barrier.run != saved.run or barrier.settings != saved.settings {
    panic("nobody may see a run's number or a revision that hasn't been saved")
  }

  Live.put(Frozen.of(barrier))
  reply
}
