// Carries out each request on a Barrier, and words the reply.
part commands_specs, commands_proofs

import ./barrier {
  Barrier, all_are_ready, all_meet_terms, can_take_seat, has_value, holders, is_current, is_owner,
  is_standing, is_under_way, meets_terms, open_count, withdrawn_ids, withdrew_exactly,
}
import ./declarations { Basis, Cause, Declaration, Id, Lease, Seat }
import ./plan { Need, Phase, Plan, has_need, is_workable }
import ./protocol { Command, Query }
import ./refusal { Refusal }
import ./values { Name }

// Returns the outcome, which is the start of the reply. `with_status` finishes it.
pub fn run(edit barrier: Barrier, plan: Plan, caller: Name, command: Command) -> Text {
  claim succeeds == is_allowed(old barrier, plan, caller, command)
  claim if succeeds { was_carried_out(old barrier, barrier, caller, command) }
  claim if succeeds { is_outcome(result, old barrier, barrier, plan, command) }

  // Whatever the command is, nobody else becomes ready by it, or stays ready for longer.
  claim every declaration in barrier.standing {
    declaration.seat.participant == caller or (old barrier.standing).has(declaration)
  }

  // Nor does it leave anyone ready outside their terms, or for more than their longest lease.
  claim if all_meet_terms(old barrier.standing, plan) { all_meet_terms(barrier.standing, plan) }
  claim if all_meet_terms(old barrier.standing, plan) {
    every declaration in barrier.standing {
      (old barrier.standing).has(declaration)
        or declaration.expires <= barrier.now + plan.terms_of(declaration.seat).max_lease
    }
  }

  // Only a SET of that very setting gives a value to one that has none.
  claim every name: Name {
    if has_value(barrier, name) and not has_value(old barrier, name) {
      succeeds and command is :set(named, some(_)) and named == name
    }
  }

  var fields: List<Text> = ["OK"]
  match command {
    :start => barrier.start(plan, caller)
    :abort(run) => barrier.abort(plan, caller, run)
    :finish(run) => barrier.finish(plan, caller, run)
    :set(name, value) => {
      was_open = barrier.progress(plan).open
      withdrawn = barrier.set(plan, caller, name, value)
      if barrier.current_value(name) is some(current) { fields.push("revision={current.revision}") }

      fields.push(setback(withdrawn, was_open, barrier.progress(plan).open))
    }
    :ready(run, phase, lease, basis) => {
      id = barrier.declare(plan, run, Seat { phase, participant: caller }, lease, basis)
      fields.push("id={id}")
    }
    :renew(id) => barrier.renew(caller, id)
    :withdraw(id) => {
      was_open = barrier.progress(plan).open
      withdrawn = barrier.retract(plan, caller, id)
      fields.push(setback(withdrawn, was_open, barrier.progress(plan).open))
    }
  }

  fields.join(" ")
}

// The barrier may have moved on while the command was being saved, so the status is added last.
pub fn with_status(outcome: Text, barrier: Barrier, plan: Plan) -> Text {
  claim result == outcome + " " + status_of(barrier, plan)

  "{outcome} {status(barrier, plan)}"
}

pub fn answer(barrier: Barrier, plan: Plan, query: Query) -> Text {
  claim if query is :status { succeeds and result == "OK " + status_of(barrier, plan) }
  claim if query is :board {
    succeeds
      and result
        == (
          ["OK lines={board_of(barrier, plan).size} " + status_of(barrier, plan)]
            + board_of(barrier, plan)
        ).join("\n")
  }

  claim if query is :get(name) {
    if plan.settings.any(planned => planned.name == name)
        and barrier.settings.get(name) is some(setting)
        and setting.value is some(value) {
      succeeds and result == "OK revision={setting.revision} value={value}"
    } else {
      fails
    }
  }

  claim if query is :needs(seat) {
    if plan.has_seat(seat) { succeeds and result == needs_of(barrier, plan, seat) } else { fails }
  }

  match query {
    :status => "OK {status(barrier, plan)}"
    :board => {
      lines = board(barrier, plan)
      (["OK lines={lines.size} {status(barrier, plan)}"] + lines).join("\n")
    }
    :get(name) => {
      current = barrier.read_setting(plan, name)
      "OK revision={current.revision} value={current.value}"
    }
    :needs(seat) => needs(barrier, plan, seat)
  }
}

// The count of withdrawals shows a watcher that there was one, even if it didn't hold the group, or
// was made good before the watcher heard of it.
pub fn news(barrier: Barrier, plan: Plan) -> Text {
  claim result == news_of(barrier, plan)

  line = "NEWS {status(barrier, plan)}"
  if barrier.stage is not :running { return line }
  "{line} withdrawals={barrier.issued - barrier.standing.size}"
}

fn setback(withdrawn: Set<Id>, was_open: Size, now_open: Size) -> Text {
  claim result == "withdrawn=" + listed_ids(withdrawn.keys()) + " back={was_open - now_open}"

  "withdrawn={list(withdrawn.keys().map(id => "{id}"))} back={was_open - now_open}"
}

fn status(barrier: Barrier, plan: Plan) -> Text {
  claim result == status_of(barrier, plan)

  run = "run={barrier.run} state={barrier.stage.name}"
  if barrier.stage is not :running { return run }

  progress = barrier.progress(plan)
  open = plan.phases[..progress.open].map(phase => phase.name)

  // Once every phase is open, the group stays at the last.
  current = plan.phases[min(progress.open, plan.phases.size - 1)]
  "{run} phase={current.name} holding={list(progress.holding)} open={list(open)}"
}

fn needs(barrier: Barrier, plan: Plan, seat: Seat) -> Text {
  claim succeeds == plan.has_seat(seat)
  claim if succeeds { result == needs_of(barrier, plan, seat) }

  if plan.find_phase(seat.phase) is none { fail Refusal.no_such_phase(seat.phase) }
  if not plan.has_seat(seat) { fail Refusal.no_such_participant(seat.participant) }

  terms = plan.terms_of(seat)
  heading =
    "OK lines={terms.needs.size} max_lease_ms={terms.max_lease.ms()} {status(barrier, plan)}"
  ([heading] + terms.needs.map(need => describe_need(barrier, need))).join("\n")
}

fn describe_need(barrier: Barrier, need: Need) -> Text {
  claim result == need_line(barrier, need)

  match need {
    :setting(name) => {
      current = barrier.current_value(name) else return "{need} unset"
      "{need} basis={name}@{current.revision} value={current.value}"
    }
    :declaration(seat) => {
      declaration = barrier.declaration_in(seat) else return "{need} waiting"
      "{need} basis={declaration.id}"
    }
  }
}

// A line for each seat in the plan, or none if no run is under way.
fn board(barrier: Barrier, plan: Plan) -> List<Text> {
  claim result == board_of(barrier, plan)

  var lines = List<Text>()
  if barrier.stage is not :running { return lines }

  seated = Map.of(barrier.standing, declaration => (declaration.seat, declaration))
  prove every seat: Seat {
    seated.get(seat) == barrier.standing.first_where(declaration => declaration.seat == seat)
  }

  for done, phase in plan.phases {
    invariant lines == plan.phases[..done].flat_map(each => lines_of(barrier, plan, each))

    spec earlier = lines
    for position, participant in phase.required + phase.optional {
      invariant lines == earlier + lines_of(barrier, plan, phase)[..position]

      seat = Seat { phase: phase.name, participant }
      role = if position < phase.required.size { "required" } else { "optional" }
      readiness = if seated.get(seat) is some(declaration) {
        describe(declaration)
      } else {
        blocked = plan.terms_of(seat).needs.filter(need => match need {
          :setting(name) => barrier.current_value(name) is none
          :declaration(other) => not seated.has(other)
        })

        describe_empty(barrier, seat) + describe_blocked(blocked)
      }

      prove readiness == readiness_of(barrier, plan, seat)
      lines.push("{phase.name} {participant} {role} {readiness}")
    }
  }

  lines
}

fn describe(declaration: Declaration) -> Text {
  claim result == ready_words(declaration)

  readings = declaration.basis.readings.map(reading => "{reading.name}@{reading.revision}")
  supports = declaration.basis.supports.map(id => "{id}")
  "ready id={declaration.id} lease_ms={declaration.lease.ms()} basis={list(readings + supports)}"
}

fn describe_empty(barrier: Barrier, seat: Seat) -> Text {
  withdrawal = barrier.withdrawals.get(seat) else return "waiting"
  "withdrawn id={withdrawal.id} cause={describe_cause(withdrawal.cause)}"
}

fn describe_blocked(blocked: [Need]) -> Text {
  if blocked.is_empty() { "" } else { " blocked={list(blocked.map(need => "{need}"))}" }
}

table describe_cause(cause: Cause) -> Text {
  :expired       => "expired"
  :setting(name) => "setting:{name}"
  :taken_back    => "taken_back"
  :support(id)   => "declaration:{id}"
}

fn list(items: [Text]) -> Text {
  claim result == listed(items)

  if items.is_empty() { "-" } else { items.join(",") }
}
