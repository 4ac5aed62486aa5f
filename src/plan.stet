// The plan lists the phases and the settings, and says who may do what, and on what terms.
part plan_specs

import json { Json }
import ./declarations { Lease, Seat, longest_lease }
import ./values { Name }

// An optional participant may declare readiness, which others can rely on, but never holds a phase.
pub data Phase is Json { name: Name, required: List<Name>, optional: List<Name> = [] }
  where not required.is_empty(), "needs a required participant",
    are_distinct(required + optional), "lists a participant twice"

// Operators may change any setting, so they needn't be in `set_by`.
pub data PlannedSetting is Json { name: Name, set_by: List<Name> = [] }

// Something that a declaration has to name: a setting, or the declaration that stands in a seat.
pub type Need = setting(Name) | declaration(Seat)

pub Need is Shown {
  fn text(self) -> Text {
    match self {
      :setting(name) => name
      :declaration(seat) => "{seat.phase}/{seat.participant}"
    }
  }
}

// What the plan asks of a seat's declaration.
pub data Terms { needs: List<Need>, max_lease: Lease }

pub data Plan {
  operators: List<Name>,
  settings: List<PlannedSetting>,
  phases: List<Phase>,
  terms: Map<Seat, Terms> = Map(),  // for the seats that have an entry
}
  where not operators.is_empty(),
    not phases.is_empty(),
    are_distinct(phases.map(phase => phase.name)),
    are_distinct(settings.map(setting => setting.name))

pub fn are_distinct(names: [Name]) -> Bool { Set.of(names).size == names.size }

pub fn Phase.includes(self, name: Name) -> Bool { @required.has(name) or @optional.has(name) }

pub fn Plan.has_setting(self, name: Name) -> Bool { @settings.any(setting => setting.name == name) }

pub fn Plan.find_phase(self, name: Name) -> Size? {
  @phases.find_where(phase => phase.name == name)
}

pub fn Plan.has_seat(self, seat: Seat) -> Bool {
  @find_phase(seat.phase) is some(position) and @phases[position].includes(seat.participant)
}

const no_terms = Terms { needs: [], max_lease: longest_lease }

pub fn Plan.terms_of(self, seat: Seat) -> read Terms { @terms.get(seat) else no_terms }

pub fn Plan.may_set(self, caller: Name, name: Name) -> Bool {
  @operators.has(caller)
    or @settings.any(setting => setting.name == name and setting.set_by.has(caller))
}

// Everyone that the plan names. Some may be listed more than once.
pub fn Plan.callers(self) -> List<Name> {
  claim every name: Name {
    result.has(name)
      == (@operators.has(name)
        or (any setting in @settings { setting.set_by.has(name) })
        or any phase in @phases { phase.required.has(name) or phase.optional.has(name) })
  }

  @operators
    + @settings.flat_map(setting => setting.set_by)
    + @phases.flat_map(phase => phase.required + phase.optional)
}
