// The traffic of a connection that has signed in. Whatever it waits for, it goes on reading
// requests and sending what it can, so that neither waits for the other.
import net
import tasks
import server/listener { EndReason }
import ./arrivals { Arrival }
import ./inbox { Inbox }
import ./live
import ./outbox { Outbox, was_emptied }

// A client may have sent more before it heard a goodbye, so it's read for this long afterward.
const linger_time = 2s

type Stage = open | saying_goodbye | lingering(until: MonotonicTime)

pub type Link {
  socket: net.ConnId,
  inbox: Inbox = Inbox(),
  pub outbox: Outbox,
  stage: Stage = :open,
}

pub fn Link.new(edit connection: listener.Connection, take outbox: Outbox) -> Link {
  var link = Link { socket: connection.socket, outbox }
  link.take_input_from(edit connection)
  link
}

fn Link.take_input_from(edit self, edit connection: listener.Connection) {
  @inbox.add(connection.buffered())
  connection.skip(connection.buffered_size())
}

fn Link.exchange(edit self) {
  @inbox.receive(@socket)
  @outbox.send(@socket)
}

fn Link.is_sending(self) -> Bool { not @outbox.is_empty() and not @outbox.is_broken }

// Waits until there may be more to exchange.
fn Link.wait_for_socket(self) {
  to_read: List<net.ConnId> = if @inbox.wants_input() { [@socket] } else { [] }
  to_write: List<net.ConnId> = if @is_sending() { [@socket] } else { [] }

  // The system only reports room once there's plenty, so trying is the way to see a slow reader's
  // progress.
  timeout = if @is_sending() { 1s } else { forever }
  _ = tasks.limit_waits(timeout, () => Net.wait_for_any(to_read, to_write))
}

// Returns the next request, if it has arrived and there's room for its reply.
pub fn Link.next_request(edit self) -> Arrival? {
  if @outbox.is_full() { none } else { @inbox.next() }
}

// Waits until there may be a request to answer, or news to send. Fails if the connection has ended.
pub fn Link.wait_for_work(
  edit self,
  edit connection: listener.Connection,
  news_due_in: Duration,
  has_news: concurrent nonblocking fn() -> Bool,
) {
  // What's in the outbox is sent first, as far as the network has room.
  claim Outbox.send called
  claim before Net.wait_for_any { Outbox.send returned _ }
  claim before listener.Connection.wait_for_input_or { was_emptied() }

  @exchange()
  if not tasks.yield_now() { fail EndReason.draining }
  if @inbox.is_empty() {
    @wait_for_request_or_news(edit connection, news_due_in, has_news)
  } else if @outbox.is_full() {
    @wait_for_room()
  }
}

// Requests are waiting, and can't be answered until the client has read some of its replies.
fn Link.wait_for_room(self) {
  if @outbox.is_broken { fail EndReason.aborted }
  if @inbox.has_place() { fail EndReason.full }  // Others would have to wait for this client too.
  @wait_for_socket()
}

// Every request so far has been answered.
fn Link.wait_for_request_or_news(
  edit self,
  edit connection: listener.Connection,
  news_due_in: Duration,
  has_news: concurrent nonblocking fn() -> Bool,
) {
  if @outbox.is_broken { fail EndReason.aborted }
  if @inbox.end_reason() is some(reason) { fail reason }
  if @is_sending() { return @wait_for_socket() }

  patience = @inbox.patience()
  if patience <= 0s { fail EndReason.idle }

  // The listener does this waiting, so that it can tell whether a shutdown has to wait too.
  connection.mark_idle()
  _ = connection.wait_for_input_or(live.changed, min(news_due_in, patience), has_news)
  @take_input_from(edit connection)
}

// Reads and sends until it's canceled.
pub fn Link.keep_moving(edit self) {
  while not tasks.is_canceled() {
    @exchange()
    @wait_for_socket()
  }
}

pub fn Link.say_goodbye(edit self, message: Text) {
  @outbox.add(message)
  @stage = :saying_goodbye
}

// For a connection that's closing. Returns its next request, or none once it has nothing left to
// send or to wait for.
pub fn Link.next_unanswered(edit self) -> Arrival? {
  claim before Net.shutdown { was_emptied() }

  while tasks.yield_now() {
    // The last message goes once all that has arrived has been dealt with.
    @inbox.receive(@socket)
    if @inbox.is_empty() { @exchange() }
    if not @inbox.is_empty() { return @inbox.next() }
    if @is_sending() { @wait_for_socket() } else if not @linger() { break }
  }

  none
}

// Waits for more input after a goodbye. Returns false if the time for that is over.
fn Link.linger(edit self) -> Bool {
  if @outbox.is_broken or not @inbox.wants_input() { return false }
  if @stage is :saying_goodbye {
    Net.shutdown(@socket)
    @stage = :lingering(Clock.monotonic() + linger_time)
  }

  :lingering(until) = @stage else return false
  time_left = until - Clock.monotonic()
  if time_left <= 0s { return false }

  tasks.limit_waits(time_left, () => @wait_for_socket())
  true
}
