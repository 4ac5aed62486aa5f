// Pushes the status to a client that has sent WATCH. A client that falls behind skips ahead to the
// latest status, since its outbox never has more than one line of news.
import ./barrier { Barrier, Stage, comes_after, has_same_readiness, same_readiness_same_progress }
import ./commands
import ./live
import ./outbox { Outbox }
import ./plan { Plan }

// The status is repeated this often, so that a client can tell a quiet server from a dead one.
const heartbeat = 5s

// This is quick to compare, and differs whenever the news does. A renewal leaves it the same.
data Version { run: Int, stage: Stage, issued: Int, standing: Size }

fn version_of(barrier: Barrier) -> Version {
  Version {
    run: barrier.run,
    stage: barrier.stage,
    issued: barrier.issued,
    standing: barrier.standing.size,
  }
}

// If the version is the one that was last sent, there has been nothing to tell at any time since:
// no run has begun or ended, and no declaration has been made or withdrawn.
pub proof fn same_version_hides_nothing(
  sent: Barrier,
  between: Barrier,
  latest: Barrier,
  plan: Plan,
) {
  require comes_after(between, sent) and comes_after(latest, between)
  require version_of(latest) == version_of(sent)
  claim between.run == sent.run and between.stage == sent.stage and between.issued == sent.issued
  claim has_same_readiness(between, sent)
  claim commands.news_of(between, plan) == commands.news_of(sent, plan)

  same_readiness_same_progress(between, sent, plan)
}

pub type Watcher {
  queued: Version? = none,
  next_heartbeat: MonotonicTime = MonotonicTime.distant_past(),
}

pub fn Watcher.new() -> Watcher { Watcher {} }

pub fn Watcher.has_news(self) -> Bool { version_of(live.latest()) != @queued }

// Puts any news that's due in the outbox. Returns how soon to look again, if no command comes
// first.
pub fn Watcher.queue_news(edit self, edit outbox: Outbox, plan: Plan) -> Duration {
  // The news is of the barrier as it is now.
  claim before Watcher.queue_news_if_due(_, _, barrier, _) { live.was_read_and_checked(barrier) }
  claim (old outbox).has_news() or Watcher.queue_news_if_due called

  // No more is made until the last has gone, by when a heartbeat or the end of a lease may be
  // overdue. This doesn't spin, since the link only uses the time once it has sent everything.
  if outbox.has_news() { return 0s }
  @queue_news_if_due(edit outbox, live.current(), plan) - Clock.monotonic()
}

// Returns when news will next be due, if no command comes first.
fn Watcher.queue_news_if_due(
  edit self,
  edit outbox: Outbox,
  barrier: Frozen<Barrier>,
  plan: Plan,
) -> MonotonicTime {
  // The news is queued, unless that version already has been.
  claim @queued == version_of(barrier)
  claim old @queued == @queued
    or any Outbox.add(_, line) returned _ { line == commands.news_of(barrier, plan) + "\n" }

  // It looks again by the time that any lease ends.
  claim every declaration in barrier.standing { result <= declaration.expires }

  if version_of(barrier) != @queued or Clock.monotonic() >= @next_heartbeat {
    @queued = version_of(barrier)
    @next_heartbeat = Clock.monotonic() + heartbeat
    outbox.add_news("{commands.news(barrier, plan)}\n")
  }

  min(@next_heartbeat, barrier.next_expiry() else return @next_heartbeat)
}
