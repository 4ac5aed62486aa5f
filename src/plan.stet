// The plan is the operator's file. It lists the phases and the settings, and says who may do what.
import json { Json }
import ./terms { Name }

// An optional participant may declare readiness, which others can rely on, but never holds a phase.
pub data Phase is Json { name: Name, required: List<Name>, optional: List<Name> = [] }
  where not required.is_empty(), "needs a required participant",
    are_distinct(required + optional), "lists a participant twice"

// Operators may change any setting, so they needn't be in `set_by`.
pub data PlannedSetting is Json { name: Name, set_by: List<Name> = [] }

pub data Plan is Json {
  operators: List<Name>,
  settings: List<PlannedSetting> = [],
  phases: List<Phase>,
}
  where not operators.is_empty(), "needs an operator",
    not phases.is_empty(), "needs a phase",
    are_distinct(phases.map(phase => phase.name)), "lists a phase twice",
    are_distinct(settings.map(setting => setting.name)), "lists a setting twice"

fn are_distinct(names: [Name]) -> Bool { Set.of(names).size == names.size }

pub fn Phase.includes(self, name: Name) -> Bool { @required.has(name) or @optional.has(name) }

pub fn Plan.has_setting(self, name: Name) -> Bool { @settings.any(setting => setting.name == name) }

pub fn Plan.may_set(self, caller: Name, name: Name) -> Bool {
  @operators.has(caller)
    or @settings.any(setting => setting.name == name and setting.set_by.has(caller))
}

// Everyone that the plan names. Some may be listed more than once.
pub fn Plan.callers(self) -> List<Name> {
  claim every name: Name {
    result.has(name)
      == (@operators.has(name)
        or (any setting in @settings { setting.set_by.has(name) })
        or any phase in @phases { phase.required.has(name) or phase.optional.has(name) })
  }

  @operators
    + @settings.flat_map(setting => setting.set_by)
    + @phases.flat_map(phase => phase.required + phase.optional)
}
