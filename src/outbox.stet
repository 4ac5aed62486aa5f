// The replies and news that a connection has yet to send, in order. Nothing here waits.
import net
import ./plan { Plan }

// An outbox is full when this much is waiting behind the message that's being sent. It has more
// bytes on a plan whose status is so long that the replies to `min_renewals` wouldn't fit.
const max_messages = 100_000
const usual_max_bytes = 16 << 20
const min_renewals = 1_000

// A client is given up on once it has taken nothing for this long.
const max_stall = 60s

pub unique type Outbox {
  max_bytes: Int,
  messages: Deque<Text> = Deque(),
  bytes: Int = 0,         // the size of those messages
  written: Int = 0,       // how much of the first has been sent
  through_news: Int = 0,  // how many have to go before no news is left
  stalled_since: MonotonicTime? = none,
  pub readonly is_broken: Bool = false,
}
  claim 0 <= @written <= (@messages.first()?.size else 0)

  // Bytes come in only by being added, and leave only by being sent.
  claim every method except [add, add_news, send, drop_first] { @unsent() == (old self).unsent() }

spec fn Outbox.unsent(self) -> [u8] {
  messages = @messages.items()
  if messages.is_empty() { return [] }
  messages[0].bytes[@written..] + messages[1..].flat_map(message => message.bytes)
}

// All that the network has taken from the calls so far, in order.
spec fn bytes_written() -> [u8] {
  Net.write_some.calls.flat_map(call => if call.result is :sent(count) {
    call.args.bytes.first_items(count)
  } else {
    []
  })
}

// A call of `send` has left nothing unsent.
pub spec fn was_emptied() -> Bool {
  any Outbox.send(left, _) returned _ { left.unsent().is_empty() }
}

pub fn Outbox.new(plan: Plan) -> Outbox {
  Outbox { max_bytes: max(usual_max_bytes, min_renewals * room_for_renewal(plan)) }
}

// A status has some words of its own, and lists the open phases and the holders of one.
fn room_for_renewal(plan: Plan) -> Int {
  holders = plan.phases.map(phase => phase.required.sum(name => name.size + 1)).max()
  256 + plan.phases.sum(phase => phase.name.size + 1) + (holders else panic("a plan has a phase"))
}

pub fn Outbox.is_empty(self) -> Bool { @messages.is_empty() }

pub fn Outbox.is_full(self) -> Bool {
  first = @messages.first() else return false
  @messages.size > max_messages or @bytes - first.size >= @max_bytes
}

pub fn Outbox.has_news(self) -> Bool { @through_news > 0 }

pub fn Outbox.add(edit self, take message: Text) {
  claim @unsent() == (old self).unsent() + message.bytes

  @bytes += message.size
  @messages.push_back(message)
}

pub fn Outbox.add_news(edit self, take news: Text) {
  claim @unsent() == (old self).unsent() + news.bytes

  @add(news)
  @through_news = @messages.size
}

// Sends as much as the network has room for.
pub fn Outbox.send(edit self, socket: net.ConnId) {
  // It writes the oldest bytes to this socket, and keeps exactly those that weren't taken.
  claim bytes_written() + @unsent() == (old self).unsent()
  claim before Net.write_some(to, _) { to == socket }

  // It leaves some only if the network won't take them.
  claim @is_empty()
    or old @is_broken
    or last Net.write_some returned (:sent(0) | :closed | :secured)

  while not @is_broken and @messages.first() is some(first) {
    invariant bytes_written() + @unsent() == (old self).unsent()

    :sent(count) = Net.write_some(socket, first.bytes[@written..]) else {
      @is_broken = true
      return
    }

    if count == 0 { return @note_stall() }
    @stalled_since = none
    @written += count
    if @written == first.size { @drop_first() }
  }
}

fn Outbox.note_stall(edit self) {
  since = @stalled_since else Clock.monotonic()
  @stalled_since = since
  @is_broken = Clock.monotonic() - since >= max_stall
}

fn Outbox.drop_first(edit self) {
  _ = @messages.pop_front()
  @bytes -= @written
  @written = 0
  if @has_news() { @through_news -= 1 }
}
