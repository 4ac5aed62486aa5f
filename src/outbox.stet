// The replies and news that a connection has yet to send, in order. Nothing here waits.
import net
import ./plan { Plan }

// An outbox is full when this much is waiting behind the message that's being sent. It has more
// bytes on a plan whose status is so long that the replies to `min_renewals` wouldn't fit.
const max_messages = 100_000
const usual_max_bytes = 16 << 20
const min_renewals = 1_000

// A client is given up on once it has taken nothing for this long.
const max_stall = 60s

pub type Outbox {
  max_bytes: Int,
  messages: Deque<Text> = Deque(),
  bytes: Int = 0,         // the size of those messages
  written: Int = 0,       // how much of the first has been sent
  through_news: Int = 0,  // how many have to go before no news is left
  stalled_since: MonotonicTime? = none,
  pub readonly is_broken: Bool = false,
}

pub fn Outbox.new(plan: Plan) -> Outbox {
  Outbox { max_bytes: max(usual_max_bytes, min_renewals * room_for_renewal(plan)) }
}

// A status has some words of its own, and lists the open phases and the holders of one.
fn room_for_renewal(plan: Plan) -> Int {
  holders = plan.phases.map(phase => phase.required.sum(name => name.size + 1)).max()
  256 + plan.phases.sum(phase => phase.name.size + 1) + (holders else panic("a plan has a phase"))
}

pub fn Outbox.is_empty(self) -> Bool { @messages.is_empty() }

pub fn Outbox.is_full(self) -> Bool {
  first = @messages.first() else return false
  @messages.size > max_messages or @bytes - first.size >= @max_bytes
}

pub fn Outbox.has_news(self) -> Bool { @through_news > 0 }

pub fn Outbox.add(edit self, take message: Text) {
  @bytes += message.size
  @messages.push_back(message)
}

pub fn Outbox.add_news(edit self, take news: Text) {
  @add(news)
  @through_news = @messages.size
}

// Sends as much as the network has room for.
pub fn Outbox.send(edit self, socket: net.ConnId) {
  while not @is_broken and @messages.first() is some(first) {
    :sent(count) = Net.write_some(socket, first.bytes[@written..]) else {
      @is_broken = true
      return
    }

    if count == 0 { return @note_stall() }
    @stalled_since = none
    @written += count
    if @written == first.size { @drop_first() }
  }
}

fn Outbox.note_stall(edit self) {
  since = @stalled_since else Clock.monotonic()
  @stalled_since = since
  @is_broken = Clock.monotonic() - since >= max_stall
}

fn Outbox.drop_first(edit self) {
  _ = @messages.pop_front()
  @bytes -= @written
  @written = 0
  if @has_news() { @through_news -= 1 }
}
