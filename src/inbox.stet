// The requests that have reached the server on one connection, and haven't been carried out yet.
//
// This reads the socket itself. The listener's reads fail once a line has been unfinished for too
// long, even if the rest of it came while the connection was waiting for something else.
import net
import server/listener { EndReason }
import ./arrivals { Arrival }
import ./places { Entrance }
import ./protocol { max_line_size }

// A connection isn't read while it has this much waiting. 1,000 of the longest lines fit.
const max_requests = 10_000
const max_bytes = 8 << 20

// A line is parsed as it arrives, since it may need a place. But a READY never does, and its basis
// can take over ten times the memory once it's parsed, so that's left until it's taken out.
type Waiting = parsed(arrival: Arrival, line_size: Size) | unparsed(line: List<u8>)

// Why a connection is no longer read.
type Ending = ended(EndReason) | unknown_command

pub type Inbox {
  waiting: Deque<Waiting> = Deque(),
  bytes: Int = 0,   // the size of their lines
  placed: Int = 0,  // how many have a place
  entrance: Entrance = Entrance(),
  unfinished: List<u8> = [],
  unfinished_due: MonotonicTime? = none,
  ending: Ending? = none,
}

pub fn Inbox.new() -> Inbox { Inbox {} }

pub fn Inbox.is_empty(self) -> Bool { @waiting.is_empty() }

pub fn Inbox.has_place(self) -> Bool { @placed > 0 }

// Why the connection ends once its waiting requests have been answered. An unknown command has no
// reason here, since it's one of those requests, and its answer is the goodbye.
pub fn Inbox.end_reason(self) -> EndReason? {
  if @ending is some(:ended(reason)) { reason } else { none }
}

pub fn Inbox.wants_input(self) -> Bool {
  @ending is none and @waiting.size < max_requests and @bytes < max_bytes
}

// Takes in whatever has arrived, without waiting.
pub fn Inbox.receive(edit self, socket: net.ConnId) {
  while @wants_input() {
    var input = List<u8>()
    match Net.read_some(socket, edit input, 4_096) {
      :ok(0) => {
        @entrance.catch_up()
        return
      }
      :ok(_) => @add(input)
      :closed => @ending = :ended(:closed)
      :broken => @ending = :ended(:aborted)
    }
  }

  @entrance.fall_behind()
}

pub fn Inbox.add(edit self, input: [u8]) {
  var rest = input
  while @ending is none {
    (piece, after) = rest.cut('\n')
    @unfinished.extend(piece)
    line = @unfinished.strip_suffix("\r") else @unfinished[..]
    if line.size > max_line_size {
      @ending = :ended(:too_long)
      return
    }

    rest = after else return
    @add_line(copy line)
    @unfinished.clear()
    @unfinished_due = none
  }
}

fn Inbox.add_line(edit self, take line: List<u8>) {
  @bytes += line.size
  if protocol.is_ready(line) { return @waiting.push_back(:unparsed(line)) }

  arrival = arrivals.admit(line, edit @entrance)
  if arrival.has_place() { @placed += 1 }

  // The client may be speaking another protocol, so its later lines mustn't run as commands.
  if arrival.work is :refused(:unknown_command) { @ending = :unknown_command }
  @waiting.push_back(:parsed(arrival, line.size))
}

pub fn Inbox.next(edit self) -> Arrival? {
  match try @waiting.pop_front() {
    :parsed(arrival, line_size) => {
      @bytes -= line_size
      if arrival.has_place() { @placed -= 1 }
      arrival
    }
    :unparsed(line) => {
      @bytes -= line.size
      arrivals.admit(line, edit @entrance)
    }
  }
}

// Returns how much longer the server will wait for a line that has begun. That's counted from when
// it's first asked, so ask only when the connection has nothing else to wait for.
pub fn Inbox.patience(edit self) -> Duration {
  if @unfinished.is_empty() { return forever }

  due = @unfinished_due else (Clock.monotonic() + protocol.max_line_time)
  @unfinished_due = due
  due - Clock.monotonic()
}
