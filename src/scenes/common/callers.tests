// Speaks to the server on a scene's named connections.
import server/scenarios { set_disk_fault, write_bytes }
import ./statuses { all_open }

// The plan names all of these but the visitor.
pub const callers: List<Text> = [
  "director", "cooling", "timing", "alignment", "instruments", "visitor",
]

pub fn token_of(name: Str) -> Text { "{name}-0123456789abcdef" }

pub fn sign_in(connection: Str, name: Str) {
  expect send(connection, "AUTH {token_of(name)}") == "OK name={name}"
}

pub fn sign_in_everyone() {
  for name in callers { sign_in(name, name) }
}

// Sends a request on the named connection, which stays open. Returns the reply, which is empty if
// there wasn't one.
pub fn send(connection: Str, request: Str) -> Text {
  write_bytes(connection, "{request}\n", 10s).bytes().utf8_lossy().trim_end()
}

// Like `send`, but the reply is empty unless it comes straight away.
pub fn send_at_once(connection: Str, request: Str) -> Text {
  write_bytes(connection, "{request}\n", 50ms).bytes().utf8_lossy().trim_end()
}

// Sends a request whose reply has to wait for the disk.
pub fn send_held_up(connection: Str, request: Str) {
  expect write_bytes(connection, "{request}\n", 100ms).bytes() == ""
}

// Returns what has arrived on the connection, or the first that arrives in this time.
pub fn receive(connection: Str, timeout: Duration = 10ms) -> Text {
  write_bytes(connection, "", timeout).bytes().utf8_lossy().trim_end()
}

// Sends each request in a transcript, whose reply has to be the lines that follow it.
pub fn play(transcript: Str) {
  var seen = List<Text>()
  for line in transcript.lines() {
    if line.cut_text("> ") is (caller, some(request)) {
      seen.push("{line}\n{send(caller, request)}")
    }
  }

  expect seen.join("\n") == transcript
}

// Sends WATCH while every phase is open.
pub fn begin_watching(connection: Str) {
  expect send(connection, "WATCH") == "OK\nNEWS {all_open} withdrawals=0"
}

// The director sends a request that takes this long to save. So does each later save, until the
// test sets the disk's fault again.
pub fn begin_slow_save(request: Str, time: Duration) {
  set_disk_fault(:slow(time))
  send_held_up("director", request)
}
