// Pushes the status to a client that has sent WATCH. A client that falls behind skips ahead to the
// latest status, so it needs no outbox and holds nobody up.
import server/listener
import ./barrier { Barrier, Stage, comes_after, has_same_readiness, same_readiness_same_progress }
import ./commands
import ./plan { Plan }
import ./state

// The status is repeated this often, so that a client can tell a quiet server from a dead one.
const heartbeat = 5s

// This is quick to compare, and differs whenever the news does. A renewal leaves it the same.
data Version { run: Int, stage: Stage, issued: Int, standing: Size }

fn version_of(barrier: Barrier) -> Version {
  Version {
    run: barrier.run,
    stage: barrier.stage,
    issued: barrier.issued,
    standing: barrier.standing.size,
  }
}

// If the version is the one that was last sent, there has been nothing to tell at any time since:
// no run has begun or ended, and no declaration has been made or withdrawn.
pub proof fn same_version_hides_nothing(
  sent: Barrier,
  between: Barrier,
  latest: Barrier,
  plan: Plan,
) {
  require comes_after(between, sent) and comes_after(latest, between)
  require version_of(latest) == version_of(sent)
  claim between.run == sent.run and between.stage == sent.stage and between.issued == sent.issued
  claim has_same_readiness(between, sent)
  claim commands.news_of(between, plan) == commands.news_of(sent, plan)

  same_readiness_same_progress(between, sent, plan)
}

pub type Watcher {
  sent: Version? = none,
  next_heartbeat: MonotonicTime = MonotonicTime.distant_past(),
}

pub fn Watcher.new() -> Watcher { Watcher {} }

// Sends news until the client's next line has arrived, or more bytes than a line may have.
pub fn Watcher.send_news_until_line(
  edit self,
  edit connection: listener.Connection,
  plan: Plan,
  max_line_size: Size,
) {
  loop {
    wake_at = @send_news_if_due(edit connection, plan)
    connection.mark_idle()
    if connection.buffered().has('\n') or connection.buffered_size() > max_line_size + 1 { return }

    _ = connection.wait_for_more_input_or(
      state.changed,
      wake_at - Clock.monotonic(),
      () => version_of(state.latest()) != @sent,
    )
  }
}

// Returns when news will next be due, if no command comes first.
fn Watcher.send_news_if_due(
  edit self,
  edit connection: listener.Connection,
  plan: Plan,
) -> MonotonicTime {
  // The watcher is sent the news of the barrier as it is now, unless it already has that version.
  claim if succeeds {
    any state.current() returned seen {
      state.is_fresh(seen)
        and @sent == version_of(seen)
        and (old @sent == @sent or any listener.Connection.send(_, line) returned _ {
          line == commands.news_of(seen, plan) + "\n"
        })
    }
  }

  // It looks again by the time that any lease ends.
  claim if succeeds {
    any state.current() returned seen {
      every declaration in seen.standing { result <= declaration.expires }
    }
  }

  state.catch_up()
  barrier = state.current()
  if version_of(barrier) != @sent or Clock.monotonic() >= @next_heartbeat {
    @sent = version_of(barrier)
    @next_heartbeat = Clock.monotonic() + heartbeat
    connection.send("{commands.news(barrier, plan)}\n")
    connection.flush()
  }

  min(@next_heartbeat, barrier.next_expiry() else return @next_heartbeat)
}
