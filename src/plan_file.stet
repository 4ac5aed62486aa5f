// Makes a Plan from the operator's file, or says what's wrong with it.
import format
import graph
import json { Json }
import ./declarations { Seat, longest_lease_ms }
import ./plan {
  Need, Phase, Plan, PlannedSetting, Terms, are_distinct, has_sound_needs, is_sound, is_workable,
  puts_needs_first,
}
import ./values { Name }

// A READY that names this many fits in a line, however long the names and numbers are.
const max_needs = 80

pub data PlanFile is Json {
  operators: List<Name>,
  settings: List<PlannedSetting> = [],
  phases: List<WrittenPhase>,
}
  where not operators.is_empty(), "needs an operator",
    not phases.is_empty(), "needs a phase",
    are_distinct(phases.map(written => written.phase.value.name)), "lists a phase twice",
    are_distinct(settings.map(setting => setting.name)), "lists a setting twice"

// Each entry is decoded by itself, so that whatever is wrong with one, the message says whose it
// is.
pub data WrittenPhase is Json { phase: format.Flat<Phase>, terms: List<json.RawJson> = [] }

type LeaseMs = Int where 1 <= it <= longest_lease_ms

data Entry is Json { who: Name, needs: List<Text> = [], max_lease_ms: LeaseMs = longest_lease_ms }

// As much of an entry as it takes to say whose it is.
data Heading is Json { who: Text }

pub data BadEntry { phase: Name, who: Text?, reason: LogLine }

pub BadEntry is Shown {
  fn text(self) -> LogLine {
    who = @who else return "the plan has bad terms in phase {@phase}: {@reason}"
    "the plan has bad terms for {who} in phase {@phase}: {@reason}"
  }
}

fn bad_entry(seat: Seat, take reason: LogLine) -> BadEntry {
  BadEntry { phase: seat.phase, who: seat.participant, reason }
}

pub fn PlanFile.to_plan(self) -> Plan {
  claim if succeeds {
    any order: List<Seat> { is_workable(result, order) }
  }

  phases = @phases.map(written => written.phase.value)
  var plan = Plan { operators: @operators, settings: @settings, phases }
  for position, phase in phases {
    for raw in @phases[position].terms {
      entry = decode_entry(phase.name, raw)
      seat = Seat { phase: phase.name, participant: entry.who }
      if not phase.includes(entry.who) { fail bad_entry(seat, "they aren't in that phase") }
      if plan.terms.has(seat) { fail bad_entry(seat, "they have a second entry") }

      max_lease = Duration.from_ms(entry.max_lease_ms)
      plan.terms[seat] = Terms { needs: parse_needs(seat, entry.needs), max_lease }
    }
  }

  check_needs(plan)
  _ = order_by_needs(plan)
  plan
}

fn decode_entry(phase: Name, raw: json.RawJson) -> Entry {
  json.decode_strict<Entry>(raw.text()) catch fault {
    fail BadEntry { phase, who: json.try_decode<Heading>(raw.text())?.who, reason: fault.text() }
  }
}

fn parse_needs(seat: Seat, words: [Text]) -> List<Need> {
  if words.size > max_needs {
    fail bad_entry(seat, "there are more than {max_needs} needs")
  }

  var needs = List<Need>()
  for word in words {
    need = parse_need(word) else fail bad_entry(
      seat,
      "the need {word} is malformed: write a setting or phase/participant",
    )
    if needs.has(need) { fail bad_entry(seat, "the need {word} is repeated") }
    needs.push(need)
  }

  needs
}

fn parse_need(word: Str) -> Need? {
  (first, second) = word.cut('/')
  name = try Name.of(first)
  participant = second else return :setting(name)
  :declaration(Seat { phase: name, participant: try Name.of(participant) })
}

// ## Needs that could stop a run from finishing

fn check_needs(plan: Plan) {
  claim succeeds == has_sound_needs(plan)

  for seat, terms in plan.terms {
    for need in terms.needs {
      if fault_in_need(plan, seat, need) is some(reason) { fail bad_entry(seat, reason) }
    }
  }
}

fn fault_in_need(plan: Plan, seat: Seat, need: Need) -> LogLine? {
  claim (result is none) == is_sound(plan, seat, need)

  match need {
    :setting(name) if not plan.has_setting(name) => "the need {need} isn't in the plan"
    :declaration(other) if not plan.has_seat(other) => "the need {need} isn't in the plan"
    :declaration(other) if position_of(plan, other) > position_of(plan, seat) =>
      "the need {need} is of a later phase"
    :declaration(other) if is_required(plan, seat) and not is_required(plan, other) =>
      "the need {need} is optional, so a required participant can't wait for it"
    else => none
  }
}

fn position_of(plan: Plan, seat: Seat) -> Size {
  plan.find_phase(seat.phase) else panic("the seat is in the plan")
}

fn is_required(plan: Plan, seat: Seat) -> Bool {
  plan.phases[position_of(plan, seat)].required.has(seat.participant)
}

// Fails if the needs go round in a circle. A seat with no entry can't be on one, so it's left out.
fn order_by_needs(plan: Plan) -> List<Seat> {
  claim if succeeds { puts_needs_first(plan, result) }

  edges = edges_of(plan)
  needs = graph.Graph.from_edges(plan.terms.size, edges) else panic("each edge joins two entries")
  order = needs.reverse_toposort() catch circle {
    seats = circle.nodes.map(node => copy plan.terms.key_at(node))
    path = (seats + [seats[0]]).map(seat => "{Need.declaration(seat)}").join(" needs ")
    fail bad_entry(seats[0], "the needs go round in a circle: {path}")
  }

  prove every at in 0..order.size {
    every to in 0..plan.terms.size {
      if edges.has((Int(order[at]), to)) {
        any earlier in 0..at { order[earlier] == to }
      }
    }
  }

  order.map(node => copy plan.terms.key_at(node))
}

// Pairs each entry with those that it needs, by their positions.
fn edges_of(plan: Plan) -> List<(Int, Int)> {
  claim has_edges(result, plan, plan.terms.size)

  var edges = List<(Int, Int)>()
  for from in 0..plan.terms.size {
    needs = plan.terms.value_at(from).needs
    for done, need in needs {
      invariant every to in 0..plan.terms.size {
        if needs[..done].has(:declaration(plan.terms.key_at(to))) { edges.has((from, to)) }
      }

      if need is :declaration(other) and plan.terms.position(other) is some(to) {
        edges.push((from, to))
      }
    }
  }

  edges
}

// The edges include all of those from the first `count` entries.
spec fn has_edges(edges: [(Int, Int)], plan: Plan, count: Int) -> Bool {
  count <= plan.terms.size and every from in 0..count {
    every to in 0..plan.terms.size {
      if plan.terms.value_at(from).needs.has(:declaration(plan.terms.key_at(to))) {
        edges.has((from, to))
      }
    }
  }
}
