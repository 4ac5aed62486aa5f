// Pushes the status to a client that has sent WATCH. A client that falls behind skips ahead to the
// latest status, so it needs no outbox and holds nobody up.
import server/listener
import ./barrier { Barrier, Stage }
import ./commands
import ./plan { Plan }
import ./state

// The status is repeated this often, so that a client can tell a quiet server from a dead one.
const heartbeat = 5s

// This is quick to compare, and differs whenever the news does. A renewal leaves it the same.
data Version { run: Int, stage: Stage, issued: Int, standing: Size }

fn version_of(barrier: Barrier) -> Version {
  Version {
    run: barrier.run,
    stage: barrier.stage,
    issued: barrier.issued,
    standing: barrier.standing.size,
  }
}

pub type Watcher {
  sent: Version? = none,
  next_heartbeat: MonotonicTime = MonotonicTime.distant_past(),
}

pub fn Watcher.new() -> Watcher { Watcher {} }

// Sends news until the client's next line has arrived, or more bytes than a line may have.
pub fn Watcher.send_news_until_line(
  edit self,
  edit connection: listener.Connection,
  plan: Plan,
  max_line_size: Size,
) {
  loop {
    wake_at = @send_news_if_due(edit connection, plan)
    connection.mark_idle()
    if connection.buffered().has('\n') or connection.buffered_size() > max_line_size + 1 { return }

    _ = connection.wait_for_more_input_or(
      state.changed,
      wake_at - Clock.monotonic(),
      () => version_of(state.latest()) != @sent,
    )
  }
}

// Returns when news will next be due, if no command comes first.
fn Watcher.send_news_if_due(
  edit self,
  edit connection: listener.Connection,
  plan: Plan,
) -> MonotonicTime {
  barrier = state.current()
  if version_of(barrier) != @sent or Clock.monotonic() >= @next_heartbeat {
    @sent = version_of(barrier)
    @next_heartbeat = Clock.monotonic() + heartbeat
    connection.send("{commands.news(barrier, plan)}\n")
    connection.flush()
  }

  min(@next_heartbeat, barrier.next_expiry() else return @next_heartbeat)
}
