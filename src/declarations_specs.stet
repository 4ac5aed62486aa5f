// The terms and lemmas that the proofs in declarations.stet use. None of this runs.
part of declarations

pub spec fn has_older_supports(standing: [Declaration]) -> Bool {
  every declaration in standing {
    every id in declaration.basis.supports { id.serial < declaration.id.serial }
  }
}

pub spec fn are_the_fallen(ids: Set<Id>, standing: [Declaration], loss: Loss) -> Bool {
  (every at in 0..standing.size { ids.has(standing[at].id) == relies_on(standing, at, loss) })
    and every id in ids {
      any at in 0..standing.size { standing[at].id == id }
    }
}

// There's a cause for each of the first `count` declarations that relied on what was lost, and for
// no others.
pub spec fn explains(
  causes: Map<Id, Cause>,
  standing: [Declaration],
  count: Int,
  loss: Loss,
) -> Bool {
  every at in 0..standing.size {
    causes.has(standing[at].id) == (at < count and relies_on(standing, at, loss))
      and if causes.get(standing[at].id) is some(cause) { is_cause(cause, standing, at, loss) }
  }
}

spec fn is_first_fall(
  time: MonotonicTime,
  cause: Cause,
  declaration: Declaration,
  fell_at: Map<Id, MonotonicTime>,
) -> Bool {
  time <= declaration.expires
    and (every id in declaration.basis.supports {
      if fell_at.get(id) is some(other) { time <= other }
    })
    and ((cause is :expired and time == declaration.expires)
      or (cause is :support(id) and declaration.basis.supports.has(id) and fell_at.get(id) == time))
}

// Up to `now`, the declaration was gone from `fall` on, and not before. None means never.
spec fn is_time_of_fall(
  fall: MonotonicTime?,
  standing: [Declaration],
  at: Int,
  now: MonotonicTime,
) -> Bool {
  every time: MonotonicTime {
    if time <= now {
      relies_on(standing, at, :expiry(time)) == (fall is some(first) and first <= time)
    }
  }
}

// This takes `explain_expiry` past one more declaration.
proof fn falls_first(
  standing: [Declaration],
  done: Int,
  now: MonotonicTime,
  fell_at: Map<Id, MonotonicTime>,
  time: MonotonicTime,
  cause: Cause,
) {
  require 0 <= done < standing.size and relies_on(standing, done, :expiry(now))
  require every id, _ in fell_at {
    any at in 0..done { standing[at].id == id }
  }

  require every at in 0..done {
    is_time_of_fall(fell_at.get(standing[at].id), standing, at, now)
  }

  require is_first_fall(time, cause, standing[done], fell_at)
  claim is_time_of_fall(time, standing, done, now)
  claim is_cause(cause, standing, done, :expiry(now))
}

proof fn other_ids_are_ignored(standing: [Declaration], some_ids: Set<Id>, others: Set<Id>) {
  require every declaration in standing {
    some_ids.has(declaration.id) == others.has(declaration.id)
  }

  claim ids_among(standing, some_ids) == ids_among(standing, others)
}
