// What's true of any plan that the server accepts. None of this runs.
part of plan

// `order` shows that the needs have no circle.
pub spec fn is_workable(plan: Plan, order: [Seat]) -> Bool {
  has_distinct_phases(plan) and has_sound_needs(plan) and puts_needs_first(plan, order)
}

pub spec fn has_distinct_phases(plan: Plan) -> Bool {
  every later in 0..plan.phases.size {
    every earlier in 0..later { plan.phases[earlier].name != plan.phases[later].name }
  }
}

pub spec fn has_sound_needs(plan: Plan) -> Bool {
  every seat, terms in plan.terms {
    every need in terms.needs { is_sound(plan, seat, need) }
  }
}

// The need is in the plan, isn't of a later phase, and is required if the seat is.
pub spec fn is_sound(plan: Plan, seat: Seat, need: Need) -> Bool {
  match need {
    :setting(name) => any setting in plan.settings { setting.name == name }
    :declaration(other) => {
      own = plan.phases.find_where(phase => phase.name == seat.phase) else return false
      its = plan.phases.find_where(phase => phase.name == other.phase) else return false
      its <= own
        and (plan.phases[its].required.has(other.participant)
          or (plan.phases[its].optional.has(other.participant)
            and not plan.phases[own].required.has(seat.participant)))
    }
  }
}

pub spec fn has_need(plan: Plan, seat: Seat, need: Need) -> Bool {
  plan.terms.get(seat) is some(terms) and terms.needs.has(need)
}

// The order has each seat with an entry, after all of those that it needs.
pub spec fn puts_needs_first(plan: Plan, order: [Seat]) -> Bool {
  (every seat, _ in plan.terms { order.has(seat) }) and every at, seat in order {
    every other, _ in plan.terms {
      if has_need(plan, seat, :declaration(other)) {
        any earlier in 0..at { order[earlier] == other }
      }
    }
  }
}
