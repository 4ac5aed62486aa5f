// Parses a line into a request. README.md describes each one.
import ./declarations { Basis, Id, Lease, Reading, Seat }
import ./refusal { Refusal }
import ./values { Name, Value }

pub const max_line_size = 8_192
pub const max_line_time = 30s

const verbs: List<Text> = [
  "STATUS", "WATCH", "BOARD", "GET", "NEEDS", "START", "ABORT", "FINISH", "SET", "UNSET", "READY",
  "RENEW", "WITHDRAW",
]

// A query only reads, and a command may change the barrier.
pub type Request = query(Query) | command(Command) | watch
pub type Query = status | board | get(Name) | needs(Seat)

pub type Command =
  | start
  | abort(run: Int)
  | finish(run: Int)
  | set(Name, Value?)  // UNSET is a SET with no value.
  | ready(run: Int, phase: Name, lease: Lease, basis: Basis)
  | renew(Id)
  | withdraw(Id)

// Returns the token in a connection's first line.
pub fn parse_sign_in(line: [u8]) -> [u8]? { line.strip_prefix("AUTH ") }

// Whether the line is a READY, with good arguments or bad.
pub fn is_ready(line: [u8]) -> Bool { line.words().first() is some(verb) and verb == "READY" }

pub fn parse(line: [u8]) -> Request fails Refusal {
  text = line.utf8_lossy()  // Only ASCII is valid, so a word that this changes is still refused.
  words = text.words().list()
  match words {
    ["STATUS"] => :query(:status)
    ["WATCH"] => :watch
    ["BOARD"] => :query(:board)
    ["GET", name] => :query(:get(parse_name(name)))
    ["NEEDS", phase, participant] =>
      :query(:needs(Seat { phase: parse_name(phase), participant: parse_name(participant) }))
    ["START"] => :command(:start)
    ["ABORT", run] => :command(:abort(parse_number(run)))
    ["FINISH", run] => :command(:finish(parse_number(run)))
    ["SET", name, value] => :command(:set(parse_name(name), parse_value(value)))
    ["UNSET", name] => :command(:set(parse_name(name), none))
    ["READY", run, phase, lease, ..] => {
      basis = parse_basis(words[4..])
      :command(:ready(parse_number(run), parse_name(phase), parse_lease(lease), basis))
    }
    ["RENEW", id] => :command(:renew(parse_id(id)))
    ["WITHDRAW", id] => :command(:withdraw(parse_id(id)))
    [word, ..] if verbs.has(word) => fail Refusal.bad_arguments
    else => fail Refusal.unknown_command
  }
}

fn parse_name(word: Str) -> Name { Name.of(word) else fail Refusal.bad_arguments }

fn parse_value(word: Str) -> Value { Value.of(word) else fail Refusal.bad_arguments }

fn parse_number(word: Str) -> Int {
  Int.of(word.to_u64() else fail Refusal.bad_arguments) else fail Refusal.bad_arguments
}

fn parse_lease(word: Str) -> Lease {
  Lease.of(Duration.from_ms(parse_number(word))) else fail Refusal.bad_arguments
}

fn parse_id(word: Str) -> Id {
  (run, serial) = word.cut('.')
  Id { run: parse_number(run), serial: parse_number(serial else fail Refusal.bad_arguments) }
}

// Each word is a setting at a revision, such as energy@2, or a declaration, such as 1.3.
fn parse_basis(words: [Str]) -> Basis {
  var basis = Basis {}
  for word in words {
    if word.cut('@') is (name, some(revision)) {
      basis.readings.push(Reading { name: parse_name(name), revision: parse_number(revision) })
    } else {
      basis.supports.push(parse_id(word))
    }
  }

  basis
}
