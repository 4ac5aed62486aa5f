// Parses a line into a request. README.md describes each one.
import ./refusal { Refusal }
import ./terms { Name, Value }

pub type Request = get(Name) | set(Name, Value)

// Returns the token in a connection's first line.
pub fn parse_sign_in(line: [u8]) -> Str? { (try line.utf8()).strip_prefix("AUTH ") }

pub fn parse(line: [u8]) -> Request fails Refusal {
  words = (line.utf8() else fail Refusal.unknown_command).words().list()
  match words {
    ["GET", name] => :get(parse_name(name))
    ["SET", name, value] => :set(parse_name(name), parse_value(value))
    ["GET" | "SET", ..] => fail Refusal.bad_arguments
    else => fail Refusal.unknown_command
  }
}

fn parse_name(word: Str) -> Name { Name.of(word) else fail Refusal.bad_arguments }

fn parse_value(word: Str) -> Value { Value.of(word) else fail Refusal.bad_arguments }
