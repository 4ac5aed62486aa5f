// The order in which requests reached the server, across all connections. A request that takes a
// turn waits until every earlier place has been given up.
import tasks

pub shared port Places = Queue { join, leave, is_first, count_turn, turn_count }

const reached_front = tasks.Notify.new()

// Places are numbered from 0, in the order that they're taken.
pub type Queue { held: Set<Int> = Set(), first: Int = 0, next: Int = 0, turns: Int = 0 }
  claim every number in @held { @first <= number < @next }
  claim @first == @next or @held.has(@first)

pub fn Queue.new() -> Queue { Queue {} }

fn Queue.join(edit self) -> Int {
  // The new place is behind all the others, which are kept.
  claim every other in old @held { other < result }
  claim every other: Int {
    @held.has(other) == ((old @held).has(other) or other == result)
  }

  @held.add(@next)
  replace(edit @next, @next + 1)
}

fn Queue.leave(edit self, number: Int) {
  claim every other: Int {
    @held.has(other) == ((old @held).has(other) and other != number)
  }

  @held.swap_remove(number)
  while @first < @next and not @held.has(@first) { @first += 1 }
  reached_front.derive(@first).wake_all()
}

fn Queue.is_first(self, number: Int) -> Bool {
  claim if @held.has(number) {
    result == every other in @held { number <= other }
  }

  number == @first
}

fn Queue.count_turn(edit self) { @turns += 1 }

// How many requests that take a turn have ever joined.
fn Queue.turn_count(self) -> Int { @turns }

// A place is given up when it's dropped, even by a panic.
pub unique type Place { number: Int } cleanup Places.leave(number)

pub fn Place.new() -> Place { Place { number: Places.join() } }

// Returns false if the wait is canceled.
pub fn Place.wait_until_first(self) -> Bool {
  reached_front.derive(@number).wait_until(forever, () => Places.is_first(@number))
}

// Where one connection's turns get their places. If the server falls behind with reading that
// connection, there's no telling how long a line lay unread. So until it catches up, a turn gets a
// place only if every turn since it fell behind has been this connection's.
pub type Entrance {
  expected_turn_count: Int? = none,  // while it's behind, the count if nobody else has had a turn
}

pub fn Entrance.new() -> Entrance { Entrance {} }

pub fn Entrance.fall_behind(edit self) {
  if @expected_turn_count is none { @expected_turn_count = Places.turn_count() }
}

pub fn Entrance.catch_up(edit self) { @expected_turn_count = none }

// Returns none if a turn that came later may already have been given a place.
pub fn Entrance.admit_turn(edit self) -> Place? {
  if @expected_turn_count is some(count) {
    if count != Places.turn_count() { return none }
    @expected_turn_count = count + 1
  }

  Places.count_turn()
  Place()
}
