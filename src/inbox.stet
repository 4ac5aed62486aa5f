// The requests that have reached the server on one connection, and haven't been carried out yet.
//
// This reads the socket itself. The listener's reads fail once a line has been unfinished for too
// long, even if the rest of it came while the connection was waiting for something else.
import net
import server/listener { EndReason }
import ./places { Entrance, Place }
import ./protocol { max_line_size }

// A connection isn't read while it has this much waiting. 1,000 of the longest lines fit.
const max_requests = 10_000
const max_bytes = 8 << 20

pub data Arrival { line: List<u8>, order: Order }

pub type Order =
  | any_time
  | placed(Place)  // It takes a turn, or is a stop, which no later turn may pass.
  | overtaken      // It takes a turn, but one that came later may have been given a place first.

pub type Inbox {
  arrivals: Deque<Arrival> = Deque(),
  bytes: Int = 0,   // the size of their lines
  placed: Int = 0,  // how many have a place
  entrance: Entrance = Entrance(),
  unfinished: List<u8> = [],
  unfinished_due: MonotonicTime? = none,
  pub readonly ending: EndReason? = none,  // why there will be no more lines
}

pub fn Inbox.new() -> Inbox { Inbox {} }

pub fn Inbox.is_empty(self) -> Bool { @arrivals.is_empty() }

pub fn Inbox.has_place(self) -> Bool { @placed > 0 }

pub fn Inbox.wants_input(self) -> Bool {
  @ending is none and @arrivals.size < max_requests and @bytes < max_bytes
}

// Takes in whatever has arrived, without waiting.
pub fn Inbox.receive(edit self, socket: net.ConnId) {
  while @wants_input() {
    var input = List<u8>()
    match Net.read_some(socket, edit input, 4_096) {
      :ok(0) => {
        @entrance.catch_up()
        return
      }
      :ok(_) => @add(input)
      :closed => @ending = :closed
      :broken => @ending = :aborted
    }
  }

  @entrance.fall_behind()
}

pub fn Inbox.add(edit self, input: [u8]) {
  var rest = input
  while @ending is none {
    (piece, after) = rest.cut('\n')
    @unfinished.extend(piece)
    line = @unfinished.strip_suffix("\r") else @unfinished[..]
    if line.size > max_line_size {
      @ending = :too_long
      return
    }

    rest = after else return
    @add_line(copy line)
    @unfinished.clear()
    @unfinished_due = none
  }
}

fn Inbox.add_line(edit self, take line: List<u8>) {
  order = @order_of(line)
  if order is :placed(_) { @placed += 1 }
  @bytes += line.size
  @arrivals.push_back(Arrival { line, order })
}

fn Inbox.order_of(edit self, line: [u8]) -> Order {
  request = protocol.parse(line) catch reason {
    // The client may be speaking another protocol, so its later lines mustn't run as commands.
    if reason is :unknown_command { @ending = :closed }
    return :any_time
  }

  :command(command) = request else return :any_time
  if command.is_stop() { return :placed(Place()) }
  if not command.takes_turn() { return :any_time }
  :placed(@entrance.admit_turn() else return :overtaken)
}

pub fn Inbox.next(edit self) -> Arrival? {
  arrival = try @arrivals.pop_front()
  if arrival.order is :placed(_) { @placed -= 1 }
  @bytes -= arrival.line.size
  arrival
}

// Returns how much longer the server will wait for a line that has begun. That's counted from when
// it's first asked, so ask only when the connection has nothing else to wait for.
pub fn Inbox.patience(edit self) -> Duration {
  if @unfinished.is_empty() { return forever }

  due = @unfinished_due else (Clock.monotonic() + protocol.max_line_time)
  @unfinished_due = due
  due - Clock.monotonic()
}
