// The traffic of a connection that has signed in.
import net
import tasks
import server/listener { EndReason }
import ./inbox { Inbox }
import ./live

pub type Link { socket: net.ConnId, inbox: Inbox = Inbox() }

pub fn Link.new(edit connection: listener.Connection) -> Link {
  var link = Link { socket: connection.socket }
  link.take_input_from(edit connection)
  link
}

fn Link.take_input_from(edit self, edit connection: listener.Connection) {
  @inbox.add(connection.buffered())
  connection.skip(connection.buffered_size())
}

// Returns the next request, if it has arrived.
pub fn Link.next_request(edit self) -> List<u8>? {
  @inbox.receive(@socket)
  @inbox.next()
}

// Waits until there may be a request to answer, or news to send. Fails if the connection has ended.
pub fn Link.wait_for_work(
  edit self,
  edit connection: listener.Connection,
  news_due_in: Duration,
  has_news: concurrent nonblocking fn() -> Bool,
) {
  if not tasks.yield_now() { fail EndReason.draining }
  if not @inbox.is_empty() { return }
  if @inbox.ending is some(reason) { fail reason }

  patience = @inbox.patience()
  if patience <= 0s { fail EndReason.idle }

  // The listener does this waiting, so that it can tell whether a shutdown has to wait too.
  connection.mark_idle()
  _ = connection.wait_for_input_or(live.changed, min(news_due_in, patience), has_news)
  @take_input_from(edit connection)
}
