// A caller with a socket of its own.
import net
import tasks
import server/scenarios
import ./callers { token_of }

// Unlike a scene's named connections, this one can send without reading.
pub unique type Client { pub socket: net.Conn }

pub fn Client.new(name: Str) -> Client {
  client = Client { socket: net.connect("127.0.0.1", scenarios.port) }
  client.write("AUTH {token_of(name)}\n")
  expect client.read() == ["OK name={name}"]
  client
}

pub fn Client.write(self, text: Str) { expect Net.write(@socket, text) == :sent }

// Returns the lines that come until there's a pause. If the connection ends, the last says how.
pub fn Client.read(self, pause: Duration = 100ms) -> List<Text> {
  var bytes = List<u8>()
  loop {
    ending = match tasks.limit_waits(pause, () => Net.read(@socket, edit bytes, 1 << 16)) {
      :ok(_) => continue
      :closed => "closed"
      :malformed => "reset"
      :timed_out | :canceled => ""
    }

    return (bytes.utf8_lossy() + ending).lines().map(line => copy line)
  }
}

pub fn Client.hang_up(take self, is_reset: Bool) {
  if is_reset { Net.reset_on_close(@socket) }
}
