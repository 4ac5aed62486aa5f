// What README.md says that a caller is told, in terms of the declarations that are standing. None
// of this runs, and it calls none of the code that words a reply.
part of commands

spec fn listed(items: [Text]) -> [u8] {
  if items.is_empty() { "-" } else { items.join(",") }
}

spec fn listed_ids(ids: [Id]) -> [u8] { listed(ids.map(id => "{id}")) }

pub spec fn status_of(barrier: Barrier, plan: Plan) -> [u8] {
  run = "run={barrier.run} state={barrier.stage.name}"
  if barrier.stage is not :running { return run }

  count = open_count(barrier.standing, plan)
  open = listed(plan.phases[..count].map(phase => phase.name))
  if plan.phases.get(count) is some(held) {
    run
      + " phase="
      + held.name
      + " holding="
      + listed(holders(barrier.standing, held))
      + " open="
      + open
  } else {
    run + " phase=" + plan.phases[count - 1].name + " holding=- open=" + open
  }
}

// The declarations that are gone, oldest first, and how many phases closed.
spec fn setback_of(before: Barrier, after: Barrier, plan: Plan) -> [u8] {
  back = open_count(before.standing, plan) - open_count(after.standing, plan)
  "withdrawn=" + listed_ids(withdrawn_ids(before.standing, after.standing)) + " back={back}"
}

// What the reply says before the status, for a command that took `before` to `after`.
pub spec fn is_outcome(
  outcome: [u8],
  before: Barrier,
  after: Barrier,
  plan: Plan,
  command: Command,
) -> Bool {
  match command {
    :start | :abort(_) | :finish(_) | :renew(_) => outcome == "OK"
    :ready(_, _, _, _) => after.standing.last() is some(made) and outcome == "OK id={made.id}"
    :withdraw(_) | :set(_, none) => outcome == "OK " + setback_of(before, after, plan)
    :set(name, some(_)) => after.settings.get(name) is some(setting)
      and outcome == "OK revision={setting.revision} " + setback_of(before, after, plan)
  }
}

pub spec fn news_of(barrier: Barrier, plan: Plan) -> [u8] {
  line = "NEWS " + status_of(barrier, plan)
  if barrier.stage is not :running { return line }
  line + " withdrawals={barrier.issued - barrier.standing.size}"
}

// ## What a command does

// Whether this caller's command has to be carried out. Any other has to be refused.
pub spec fn is_allowed(barrier: Barrier, plan: Plan, caller: Name, command: Command) -> Bool {
  is_operator = plan.operators.has(caller)
  match command {
    :start => is_operator and barrier.stage is not :running
    :abort(run) => is_operator and is_under_way(barrier, run)
    :finish(run) => is_operator
      and is_under_way(barrier, run)
      and every phase in plan.phases { all_are_ready(barrier.standing, phase) }
    :set(name, _) => any planned in plan.settings {
      planned.name == name and (is_operator or planned.set_by.has(caller))
    }
    :ready(run, phase, lease, basis) => is_under_way(barrier, run)
      and can_take_seat(barrier, plan, Seat { phase, participant: caller })
      and is_current(barrier, plan, basis)
      and meets_terms(barrier.standing, plan, Seat { phase, participant: caller }, lease, basis)
    :renew(id) => is_owner(barrier.standing, id, caller)
    :withdraw(id) =>
      is_owner(barrier.standing, id, caller) or (is_operator and is_standing(barrier.standing, id))
  }
}

// The command did what it names, with the arguments that it was given.
pub spec fn was_carried_out(
  before: Barrier,
  after: Barrier,
  caller: Name,
  command: Command,
) -> Bool {
  match command {
    :start => is_under_way(after, before.run + 1) and after.standing.is_empty()
    :abort(_) => after.stage is :aborted
    :finish(_) => after.stage is :finished
    :set(name, value) => after.settings.get(name)?.value == value
      and if before.settings.get(name)?.value == value {
        identical(after, before)
      } else {
        withdrew_exactly(before.standing, after.standing, :setting(name))
      }
    :ready(_, phase, lease, basis) => after.standing.last() is some(made)
      and after.standing == before.standing + [made]
      and made.seat == Seat { phase, participant: caller }
      and made.basis == Frozen.of(basis)
      and made.lease == lease
      and made.expires == before.now + lease
    :renew(id) => any declaration in after.standing {
      declaration.id == id and declaration.expires == before.now + declaration.lease
    }
    :withdraw(id) => withdrew_exactly(before.standing, after.standing, :retraction(id))
  }
}

// ## Needs

spec fn needs_of(barrier: Barrier, plan: Plan, seat: Seat) -> [u8] {
  terms =
    plan.terms.get(seat) else return "OK lines=0 max_lease_ms=86400000 " + status_of(barrier, plan)
  heading =
    "OK lines={terms.needs.size} max_lease_ms={terms.max_lease.ms()} " + status_of(barrier, plan)
  ([heading] + terms.needs.map(need => need_line(barrier, need))).join("\n")
}

spec fn need_line(barrier: Barrier, need: Need) -> [u8] {
  "{need} " + match need {
    :setting(name) => match barrier.settings.get(name) {
      some(setting) if setting.value is some(value) =>
        "basis={name}@{setting.revision} value={value}"
      else => "unset"
    }
    :declaration(seat) => match barrier.standing.first_where(each => each.seat == seat) {
      some(declaration) => "basis={declaration.id}"
      none => "waiting"
    }
  }
}

// ## The board

spec fn board_of(barrier: Barrier, plan: Plan) -> [[u8]] {
  if barrier.stage is not :running { return [] }
  plan.phases.flat_map(phase => lines_of(barrier, plan, phase))
}

spec fn lines_of(barrier: Barrier, plan: Plan, phase: Phase) -> [[u8]] {
  phase.required.map(name => line_of(barrier, plan, phase.name, name, "required"))
    + phase.optional.map(name => line_of(barrier, plan, phase.name, name, "optional"))
}

spec fn line_of(barrier: Barrier, plan: Plan, phase: Name, participant: Name, role: Str) -> [u8] {
  "{phase} {participant} {role} " + readiness_of(barrier, plan, Seat { phase, participant })
}

spec fn readiness_of(barrier: Barrier, plan: Plan, seat: Seat) -> [u8] {
  if barrier.standing.first_where(declaration => declaration.seat == seat) is some(declaration) {
    return ready_words(declaration)
  }

  terms = plan.terms.get(seat) else return empty_words(barrier, seat)
  blocked = terms.needs.filter(need => not is_available(barrier, need))
  if blocked.is_empty() { return empty_words(barrier, seat) }
  empty_words(barrier, seat) + " blocked=" + listed(blocked.map(need => "{need}"))
}

// The need is neither unset nor waiting.
spec fn is_available(barrier: Barrier, need: Need) -> Bool {
  match need {
    :setting(name) => has_value(barrier, name)
    :declaration(seat) => any declaration in barrier.standing { declaration.seat == seat }
  }
}

spec fn empty_words(barrier: Barrier, seat: Seat) -> [u8] {
  withdrawal = barrier.withdrawals.get(seat) else return "waiting"
  "withdrawn id={withdrawal.id} cause=" + match withdrawal.cause {
    :expired => "expired"
    :setting(name) => "setting:{name}"
    :taken_back => "taken_back"
    :support(id) => "declaration:{id}"
  }
}

spec fn ready_words(declaration: Declaration) -> [u8] {
  basis = declaration.basis.readings.map(reading => "{reading.name}@{reading.revision}")
    + declaration.basis.supports.map(id => "{id}")
  "ready id={declaration.id} lease_ms={declaration.lease.ms()} basis=" + listed(basis)
}
