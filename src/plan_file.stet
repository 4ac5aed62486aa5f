// Makes a Plan from the operator's file, or says what's wrong with it.
import format
import json { Json }
import ./declarations { Seat }
import ./plan { Need, Phase, Plan, PlannedSetting, Terms, are_distinct }
import ./terms { Name }

// A READY that names this many fits in a line, however long the names and numbers are.
const max_needs = 80

pub data PlanFile is Json {
  operators: List<Name>,
  settings: List<PlannedSetting> = [],
  phases: List<WrittenPhase>,
}
  where not operators.is_empty(), "needs an operator",
    not phases.is_empty(), "needs a phase",
    are_distinct(phases.map(written => written.phase.value.name)), "lists a phase twice",
    are_distinct(settings.map(setting => setting.name)), "lists a setting twice"

// Each entry is decoded by itself, so that whatever is wrong with one, the message says whose it
// is.
pub data WrittenPhase is Json { phase: format.Flat<Phase>, terms: List<json.RawJson> = [] }

type LeaseMs = Int where 1 <= it <= 86_400_000

data Entry is Json { who: Name, needs: List<Text> = [], max_lease_ms: LeaseMs = 86_400_000 }

// As much of an entry as it takes to say whose it is.
data Heading is Json { who: Text }

pub data BadEntry { phase: Name, who: Text?, reason: LogLine }

pub BadEntry is Shown {
  fn text(self) -> LogLine {
    who = @who else return "the plan has bad terms in phase {@phase}: {@reason}"
    "the plan has bad terms for {who} in phase {@phase}: {@reason}"
  }
}

fn bad_entry(seat: Seat, take reason: LogLine) -> BadEntry {
  BadEntry { phase: seat.phase, who: seat.participant, reason }
}

pub fn PlanFile.to_plan(self) -> Plan {
  phases = @phases.map(written => written.phase.value)
  var plan = Plan { operators: @operators, settings: @settings, phases }
  for position, phase in phases {
    for raw in @phases[position].terms {
      entry = decode_entry(phase.name, raw)
      seat = Seat { phase: phase.name, participant: entry.who }
      if not phase.includes(entry.who) { fail bad_entry(seat, "they aren't in that phase") }
      if plan.terms.has(seat) { fail bad_entry(seat, "they have a second entry") }

      max_lease = Duration.from_ms(entry.max_lease_ms)
      plan.terms[seat] = Terms { needs: parse_needs(seat, entry.needs), max_lease }
    }
  }

  plan
}

fn decode_entry(phase: Name, raw: json.RawJson) -> Entry {
  json.decode_strict<Entry>(raw.text()) catch fault {
    fail BadEntry { phase, who: json.try_decode<Heading>(raw.text())?.who, reason: fault.text() }
  }
}

fn parse_needs(seat: Seat, words: [Text]) -> List<Need> {
  if words.size > max_needs {
    fail bad_entry(seat, "there are more than {max_needs} needs")
  }

  var needs = List<Need>()
  for word in words {
    need = parse_need(word) else fail bad_entry(
      seat,
      "the need {word} is malformed: write a setting or phase/participant",
    )
    if needs.has(need) { fail bad_entry(seat, "the need {word} is repeated") }
    needs.push(need)
  }

  needs
}

fn parse_need(word: Str) -> Need? {
  (first, second) = word.cut('/')
  name = try Name.of(first)
  participant = second else return :setting(name)
  :declaration(Seat { phase: name, participant: try Name.of(participant) })
}
