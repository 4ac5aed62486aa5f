// A declaration is one participant's word that it's ready for one phase. This module works out
// which declarations a loss takes with it, and why.
part declarations_specs

import ./values { Name }

// Serial numbers start again in each run. With the run's number, an id is never used twice.
pub data Id { run: Int, serial: Int }

pub Id is Shown {
  fn text(self) -> Text { "{@run}.{@serial}" }
}

// A participant's place in a phase, which holds at most one declaration at a time.
pub data Seat { phase: Name, participant: Name }

pub const longest_lease_ms = 86_400_000  // a day
pub const longest_lease = Duration.from_ms(longest_lease_ms)

// How long a declaration lasts, from when it's made or renewed.
pub type Lease = Duration where 1ms <= it <= longest_lease

// A setting, as a participant saw it.
pub data Reading { name: Name, revision: Int }

// What a declaration relies on. Its supports are other declarations.
pub data Basis { readings: List<Reading> = [], supports: List<Id> = [] }

// Each change copies the barrier, so the basis, which can be long, is shared between the copies.
pub data Declaration {
  id: Id,
  seat: Seat,
  basis: Frozen<Basis>,
  lease: Lease,
  expires: MonotonicTime,
}

// Something that withdraws declarations: time reaches this point, this setting changes, or this
// declaration is taken back.
pub type Loss = expiry(MonotonicTime) | setting(Name) | retraction(Id)

// A declaration relies on what was lost if it names it, or has a support that relies on it.
pub spec fn relies_on(standing: [Declaration], at: Int, loss: Loss) -> Bool {
  decreases at

  if not (0 <= at < standing.size) { return false }
  relies_directly(standing[at], loss) or any earlier in 0..at {
    standing[at].basis.supports.has(standing[earlier].id) and relies_on(standing, earlier, loss)
  }
}

pub spec fn relies_directly(declaration: Declaration, loss: Loss) -> Bool {
  (loss is :expiry(now) and not (now < declaration.expires))
    or (loss is :setting(name)
      and any reading in declaration.basis.readings { reading.name == name })
    or loss == :retraction(declaration.id)
}

pub spec fn is_oldest_first(standing: [Declaration]) -> Bool {
  every later in 0..standing.size {
    every earlier in 0..later { standing[earlier].id.serial < standing[later].id.serial }
  }
}

// The ids of those declarations that are in the set, oldest first.
pub spec fn ids_among(standing: [Declaration], ids: Set<Id>) -> [Id] {
  standing.filter(declaration => ids.has(declaration.id)).map(declaration => declaration.id)
}

// Whether the loss withdraws this declaration directly, and not through its supports.
fn Loss.hits(self, declaration: Declaration) -> Bool {
  claim result == relies_directly(declaration, self)

  match self {
    :expiry(now) => declaration.expires <= now
    :setting(name) => declaration.basis.readings.any(reading => reading.name == name)
    :retraction(id) => declaration.id == id
  }
}

// Returns the declarations that the loss withdraws, oldest first. One pass finds them all, because
// a declaration always comes after its supports.
pub fn fallen(standing: [Declaration], loss: Loss) -> Set<Id> {
  proved require is_oldest_first(standing)
  claim every at in 0..standing.size {
    result.has(standing[at].id) == relies_on(standing, at, loss)
  }

  claim every id in result {
    any at in 0..standing.size { standing[at].id == id }
  }

  claim result.keys() == ids_among(standing, result)

  var ids = Set<Id>()
  for done, declaration in standing {
    // The older declarations are already settled, and this one can rely only on those.
    invariant every at in 0..done { ids.has(standing[at].id) == relies_on(standing, at, loss) }
    invariant ids.keys() == ids_among(standing[..done], ids)
    invariant every id in ids {
      any at in 0..done { standing[at].id == id }
    }

    spec before = ids
    prove not ids.has(declaration.id)
    if loss.hits(declaration) or declaration.basis.supports.any(id => ids.has(id)) {
      ids.add(declaration.id)
    }

    proof other_ids_are_ignored(standing[..done], ids, before)
  }

  ids
}

// Why a declaration was withdrawn: its own lease ended, a setting that it named changed, it was
// taken back, or this support of it fell.
pub type Cause = expired | setting(Name) | taken_back | support(Id)

pub data Withdrawal { id: Id, cause: Cause }

// The loss did to this declaration what the cause says.
pub spec fn is_true_of(cause: Cause, standing: [Declaration], at: Int, loss: Loss) -> Bool {
  if not (0 <= at < standing.size) { return false }
  match cause {
    :expired => loss is :expiry(_) and relies_directly(standing[at], loss)
    :setting(name) => loss == :setting(name) and relies_directly(standing[at], loss)
    :taken_back => loss == :retraction(standing[at].id)
    :support(id) => standing[at].basis.supports.has(id) and any earlier in 0..at {
      standing[earlier].id == id and relies_on(standing, earlier, loss)
    }
  }
}

// A cause has to be true. After an expiry, it has to have been true ever since the declaration
// fell, so nothing that happened afterward is blamed.
pub spec fn is_cause(cause: Cause, standing: [Declaration], at: Int, loss: Loss) -> Bool {
  is_true_of(cause, standing, at, loss)
    and if loss is :expiry(now) {
      every time: MonotonicTime {
        if time <= now and relies_on(standing, at, :expiry(time)) {
          is_true_of(cause, standing, at, :expiry(time))
        }
      }
    }
}

// Gives the cause for each of the declarations that `fallen` returned.
pub fn explain(standing: [Declaration], loss: Loss, fallen_ids: Set<Id>) -> Map<Id, Cause> {
  proved require is_oldest_first(standing) and has_older_supports(standing)
  proved require are_the_fallen(fallen_ids, standing, loss)
  claim explains(result, standing, standing.size, loss)

  if loss is :expiry(now) { return explain_expiry(standing, now, fallen_ids) }

  var causes = Map<Id, Cause>()
  for done, declaration in standing {
    invariant explains(causes, standing, done, loss)

    if not fallen_ids.has(declaration.id) { continue }
    if loss.hits(declaration) {
      causes[declaration.id] = if loss is :setting(name) { :setting(name) } else { :taken_back }
    } else {
      support = declaration.basis.supports.first_where(id => fallen_ids.has(id))
        else panic("a declaration that wasn't hit falls only with a support")
      causes[declaration.id] = :support(support)
    }
  }

  causes
}

// Several leases may have ended since anyone last looked, so this works out which came first.
fn explain_expiry(
  standing: [Declaration],
  now: MonotonicTime,
  fallen_ids: Set<Id>,
) -> Map<Id, Cause> {
  proved require is_oldest_first(standing)
  proved require are_the_fallen(fallen_ids, standing, :expiry(now))
  claim explains(result, standing, standing.size, :expiry(now))

  var causes = Map<Id, Cause>(), fell_at = Map<Id, MonotonicTime>()
  for done, declaration in standing {
    invariant explains(causes, standing, done, :expiry(now))
    invariant every id, _ in fell_at {
      any at in 0..done { standing[at].id == id }
    }

    invariant every at in 0..done {
      is_time_of_fall(fell_at.get(standing[at].id), standing, at, now)
    }

    if not fallen_ids.has(declaration.id) { continue }

    (time, cause) = first_fall(declaration, fell_at)
    proof falls_first(standing, done, now, fell_at, time, cause)
    fell_at[declaration.id] = time
    causes[declaration.id] = cause
  }

  causes
}

// When and why a declaration fell: at the end of its own lease, unless a support fell before that.
fn first_fall(declaration: Declaration, fell_at: Map<Id, MonotonicTime>) -> (MonotonicTime, Cause) {
  claim is_first_fall(result.0, result.1, declaration, fell_at)

  var time = declaration.expires, cause = Cause.expired
  for id in declaration.basis.supports {
    if fell_at.get(id) is some(earlier) and earlier < time {
      time = earlier
      cause = :support(id)
    }
  }

  (time, cause)
}
