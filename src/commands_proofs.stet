// Terms never leave a run stuck: someone who is holding it always has all of their needs, and their
// READY is accepted with the basis that NEEDS gives them. None of this runs.
part of commands

// NEEDS gives a basis for each of the seat's needs.
spec fn is_unblocked(barrier: Barrier, plan: Plan, seat: Seat) -> Bool {
  every need in plan.terms_of(seat).needs { is_available(barrier, need) }
}

// The basis has just what NEEDS gives, in any order.
spec fn is_as_given(basis: Basis, barrier: Barrier, plan: Plan, seat: Seat) -> Bool {
  (every reading in basis.readings {
    has_need(plan, seat, :setting(reading.name))
      and barrier.settings.get(reading.name)?.revision == reading.revision
  })
    and (every name, _ in barrier.settings {
      if has_need(plan, seat, :setting(name)) {
        any reading in basis.readings { reading.name == name }
      }
    })
    and every id: Id {
      basis.supports.has(id) == any declaration in barrier.standing {
        declaration.id == id and has_need(plan, seat, :declaration(declaration.seat))
      }
    }
}

// Such a READY can be refused for its run, its seat or its lease, but never for its basis.
pub proof fn the_given_basis_is_enough(
  barrier: Barrier,
  plan: Plan,
  order: [Seat],
  run: Int,
  seat: Seat,
  lease: Lease,
  basis: Basis,
) {
  require is_workable(plan, order)
  require is_unblocked(barrier, plan, seat) and is_as_given(basis, barrier, plan, seat)
  claim is_allowed(barrier, plan, seat.participant, :ready(run, seat.phase, lease, basis))
    == (is_under_way(barrier, run)
      and can_take_seat(barrier, plan, seat)
      and lease <= plan.terms_of(seat).max_lease)
}

spec fn can_go_ahead(barrier: Barrier, plan: Plan, phase: Name, participant: Name) -> Bool {
  seat = Seat { phase, participant }
  can_take_seat(barrier, plan, seat) and is_unblocked(barrier, plan, seat)
}

spec fn has_every_setting(barrier: Barrier, plan: Plan) -> Bool {
  every setting in plan.settings { has_value(barrier, setting.name) }
}

// An operator may give any setting a value. From then on, until every phase is open, someone who is
// required can fill an empty seat. That withdraws nothing, so the empty seats run out.
pub proof fn someone_can_go_ahead(barrier: Barrier, plan: Plan, order: [Seat]) {
  require is_workable(plan, order) and has_every_setting(barrier, plan)
  claim if plan.phases.get(open_count(barrier.standing, plan)) is some(held) {
    any name in held.required { can_go_ahead(barrier, plan, held.name, name) }
  }

  position = open_count(barrier.standing, plan)
  held = plan.phases.get(position) else return

  // It's a holder who has no entry, or else the first holder in the order.
  if held.required.first_where(name => {
    seat = Seat { phase: held.name, participant: name }
    is_holding(barrier, held, seat) and not plan.terms.has(seat)
  }) is some(name) {
    prove can_go_ahead(barrier, plan, held.name, name)
    return
  }

  prove any name in held.required {
    is_holding(barrier, held, Seat { phase: held.name, participant: name })
  }

  prove every seat: Seat {
    if is_holding(barrier, held, seat) { plan.terms.has(seat) }
  }

  prove any seat in order { is_holding(barrier, held, seat) }
  first = order.find_where(seat => is_holding(barrier, held, seat)) else return
  prove every other: Seat {
    if has_need(plan, order[first], :declaration(other)) { not is_holding(barrier, held, other) }
  }

  prove every need in plan.terms_of(order[first]).needs { is_available(barrier, need) } by {
    only_holders_block(barrier, plan, order, position, order[first], need)
  }

  prove can_go_ahead(barrier, plan, held.name, order[first].participant)
}

spec fn is_holding(barrier: Barrier, held: Phase, seat: Seat) -> Bool {
  seat.phase == held.name
    and held.required.has(seat.participant)
    and not is_available(barrier, :declaration(seat))
}

// A holder can only be waiting for another holder.
proof fn only_holders_block(
  barrier: Barrier,
  plan: Plan,
  order: [Seat],
  position: Int,
  seat: Seat,
  need: Need,
) {
  require is_workable(plan, order) and has_every_setting(barrier, plan)
  require position == open_count(barrier.standing, plan) and position < plan.phases.size
  require is_holding(barrier, plan.phases[position], seat) and has_need(plan, seat, need)
  claim is_available(barrier, need)
    or (need is :declaration(other) and is_holding(barrier, plan.phases[position], other))

  // No two phases share a name, so the seat's phase is the one that's held.
  prove plan.phases.find_where(phase => phase.name == seat.phase) == position

  // A declaration that it needs is required there, or in an earlier phase, where all are ready.
  :declaration(other) = need else return
  its = plan.phases.find_where(phase => phase.name == other.phase) else return
  prove its <= position and plan.phases[its].required.has(other.participant)
  prove if its < position { all_are_ready(barrier.standing, plan.phases[its]) }
}
