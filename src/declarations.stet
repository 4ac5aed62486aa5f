// A declaration is one participant's word that it's ready for one phase.
import ./terms { Name }

// Serial numbers start again in each run. With the run's number, an id is never used twice.
pub data Id { run: Int, serial: Int }

pub Id is Shown {
  fn text(self) -> Text { "{@run}.{@serial}" }
}

// A participant's place in a phase, which holds at most one declaration at a time.
pub data Seat { phase: Name, participant: Name }

// How long a declaration lasts.
pub type Lease = Duration where 1ms <= it <= 24h

pub data Declaration { id: Id, seat: Seat, lease: Lease, expires: MonotonicTime }
