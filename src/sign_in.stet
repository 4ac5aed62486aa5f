// A connection's first line says who is calling.
import server/auth_throttle
import server/config
import server/listener
import ./closing { Goodbye }
import ./protocol { max_line_size }
import ./values { Name }

// Reads the first line, and returns the caller's name. Otherwise it tells them why they're refused.
pub fn identify_caller(edit connection: listener.Connection, tokens: config.Tokens) -> Name? {
  connection.mark_idle()
  line = connection.read_line(max_line_size)
  token = protocol.parse_sign_in(line) else {
    connection.send(Goodbye.sign_in_first.line())
    return none
  }

  outcome = match token.utf8() {
    some(text) => auth_throttle.verify_token_text(connection.socket, text, tokens)
    none => :invalid
  }

  match outcome {
    :valid(name) => return Name.of(name) else panic("main checked the names in TOKENS")
    :invalid => connection.send(Goodbye.bad_token.line())
    :try_later => connection.send(Goodbye.try_later.line())
  }

  none
}
