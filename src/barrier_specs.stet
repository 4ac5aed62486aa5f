// The terms that the barrier's claims use. None of this runs.
part of barrier

pub spec fn is_standing(standing: [Declaration], id: Id) -> Bool {
  any declaration in standing { declaration.id == id }
}

spec fn is_ready(standing: [Declaration], phase: Name, participant: Name) -> Bool {
  any declaration in standing { declaration.seat == Seat { phase, participant } }
}

pub spec fn all_are_ready(standing: [Declaration], phase: Phase) -> Bool {
  every participant in phase.required { is_ready(standing, phase.name, participant) }
}

// How many phases are open: those before the first that lacks someone.
pub spec fn open_count(standing: [Declaration], plan: Plan) -> Int {
  claim 0 <= result <= plan.phases.size

  plan.phases.find_where(phase => not all_are_ready(standing, phase)) else plan.phases.size
}

// Those who are required for the phase and aren't ready, in the plan's order.
pub spec fn holders(standing: [Declaration], phase: Phase) -> [Name] {
  phase.required.filter(participant => not is_ready(standing, phase.name, participant))
}

pub spec fn is_under_way(barrier: Barrier, run: Int) -> Bool {
  barrier.stage is :running and barrier.run == run
}

pub spec fn is_owner(standing: [Declaration], id: Id, caller: Name) -> Bool {
  any declaration in standing {
    declaration.id == id and declaration.seat.participant == caller
  }
}

// Exactly the declarations that relied on what was lost are gone, and the others are as they were.
pub spec fn withdrew_exactly(before: [Declaration], after: [Declaration], loss: Loss) -> Bool {
  (every at in 0..before.size {
    after.has(before[at]) == not declarations.relies_on(before, at, loss)
  }) and every declaration in after { before.has(declaration) }
}

// Each seat that lost its declaration now has that one's id and cause, and other seats keep theirs.
spec fn recorded_the_causes(before: Barrier, after: Barrier, loss: Loss) -> Bool {
  (every at in 0..before.standing.size {
    if declarations.relies_on(before.standing, at, loss) {
      after.withdrawals.get(before.standing[at].seat) is some(withdrawal)
        and withdrawal.id == before.standing[at].id
        and declarations.is_cause(withdrawal.cause, before.standing, at, loss)
    }
  })
    and every seat: Seat {
      after.withdrawals.get(seat) == before.withdrawals.get(seat)
        or any at in 0..before.standing.size {
          before.standing[at].seat == seat and declarations.relies_on(before.standing, at, loss)
        }
    }
}

pub spec fn withdrawn_ids(before: [Declaration], after: [Declaration]) -> [Id] {
  before
    .filter(declaration => not is_standing(after, declaration.id))
    .map(declaration => declaration.id)
}

spec fn lists_the_withdrawn(ids: Set<Id>, before: [Declaration], after: [Declaration]) -> Bool {
  ids.keys() == withdrawn_ids(before, after) and every id: Id {
    ids.has(id) == (is_standing(before, id) and not is_standing(after, id))
  }
}

pub spec fn can_take_seat(barrier: Barrier, plan: Plan, seat: Seat) -> Bool {
  position = plan.phases.find_where(phase => phase.name == seat.phase) else return false
  phase = plan.phases[position]
  (phase.required.has(seat.participant) or phase.optional.has(seat.participant))
    and not is_ready(barrier.standing, seat.phase, seat.participant)
    and every earlier in 0..position { all_are_ready(barrier.standing, plan.phases[earlier]) }
}

// The setting has been set, and hasn't been cleared since.
pub spec fn has_value(barrier: Barrier, name: Name) -> Bool {
  barrier.settings.get(name) is some(setting) and setting.value is not none
}

pub spec fn is_current(barrier: Barrier, plan: Plan, basis: Basis) -> Bool {
  (every id in basis.supports { is_standing(barrier.standing, id) })
    and every reading in basis.readings {
      plan.has_setting(reading.name)
        and has_value(barrier, reading.name)
        and barrier.settings.get(reading.name)?.revision == reading.revision
    }
}

spec fn names_need(standing: [Declaration], basis: Basis, need: Need) -> Bool {
  match need {
    :setting(name) => any reading in basis.readings { reading.name == name }
    :declaration(seat) => any declaration in standing {
      declaration.seat == seat and basis.supports.has(declaration.id)
    }
  }
}

// A seat with no entry takes any lease and any basis.
pub spec fn meets_terms(
  standing: [Declaration],
  plan: Plan,
  seat: Seat,
  lease: Lease,
  basis: Basis,
) -> Bool {
  terms = plan.terms.get(seat) else return true
  lease <= terms.max_lease and every need in terms.needs { names_need(standing, basis, need) }
}

// This is true of a new barrier, and each command and each passing of time keeps it true.
pub spec fn all_meet_terms(standing: [Declaration], plan: Plan) -> Bool {
  every declaration in standing {
    meets_terms(standing, plan, declaration.seat, declaration.lease, declaration.basis)
  }
}

// No declaration outlasts a change to a setting that it needs, or a declaration that it needs.
pub proof fn nothing_outlasts_a_need(before: Barrier, after: Barrier, plan: Plan, loss: Loss) {
  require all_meet_terms(before.standing, plan)
  require withdrew_exactly(before.standing, after.standing, loss)
  claim every declaration in after.standing {
    if loss is :setting(name) { not has_need(plan, declaration.seat, :setting(name)) }
  }

  claim every declaration in after.standing {
    every other in before.standing {
      if has_need(plan, declaration.seat, :declaration(other.seat)) { after.standing.has(other) }
    }
  }
}

// However declarations are lost, that never moves the group forward.
pub proof fn a_loss_opens_nothing(before: Barrier, after: Barrier, plan: Plan) {
  require every declaration in after.standing { before.standing.has(declaration) }
  claim after.progress(plan).open <= before.progress(plan).open
}

// The same declarations are standing, though they may have been renewed.
pub spec fn has_same_readiness(later: Barrier, earlier: Barrier) -> Bool {
  later.standing.size == earlier.standing.size and every at, declaration in later.standing {
    declaration.id == earlier.standing[at].id and declaration.seat == earlier.standing[at].seat
  }
}

// What's true of a barrier and any earlier state of it. Within a run, readiness can change only by
// a new declaration, which is counted, or by there being fewer.
pub spec fn comes_after(later: Barrier, earlier: Barrier) -> Bool {
  if later.run != earlier.run { return later.run > earlier.run }
  if later.stage != earlier.stage and earlier.stage is not :running { return false }
  if later.issued != earlier.issued { return later.issued > earlier.issued }
  later.standing.size < earlier.standing.size or has_same_readiness(later, earlier)
}

// Each method keeps to `comes_after`, so any number of calls do.
pub proof fn comes_after_any_calls(first: Barrier, second: Barrier, third: Barrier) {
  require comes_after(second, first) and comes_after(third, second)
  claim comes_after(third, first)
}

pub proof fn same_readiness_same_progress(later: Barrier, earlier: Barrier, plan: Plan) {
  require has_same_readiness(later, earlier)
  claim open_count(later.standing, plan) == open_count(earlier.standing, plan)
  claim every phase in plan.phases {
    holders(later.standing, phase) == holders(earlier.standing, phase)
  }

  prove every phase in plan.phases {
    holders(later.standing, phase) == holders(earlier.standing, phase)
  } by {
    same_holders(later, earlier, phase)
  }
}

proof fn same_holders(later: Barrier, earlier: Barrier, phase: Phase) {
  require has_same_readiness(later, earlier)
  claim holders(later.standing, phase) == holders(earlier.standing, phase)

  prove every name in phase.required {
    is_ready(later.standing, phase.name, name) == is_ready(earlier.standing, phase.name, name)
  }

  prove phase.required.filter(name => not is_ready(later.standing, phase.name, name))
    == phase.required.filter(name => not is_ready(earlier.standing, phase.name, name))
}
