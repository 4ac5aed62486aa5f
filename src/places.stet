// The order in which requests reached the server, across all connections. A request that takes a
// turn waits until every earlier place has been given up.
import tasks

pub shared port Places = Line { join, leave, is_first, count_turn, turn_count }

const reached_front = tasks.Notify.new()

// Places are numbered from 0, in the order that they're taken.
pub type Line { held: Set<Int> = Set(), first: Int = 0, next: Int = 0, turns: Int = 0 }
  claim every number in @held { @first <= number < @next }
  claim @first == @next or @held.has(@first)

pub fn Line.new() -> Line { Line {} }

fn Line.join(edit self) -> Int {
  // The new place is behind all the others, which are kept.
  claim every other in old @held { other < result }
  claim every other: Int {
    @held.has(other) == ((old @held).has(other) or other == result)
  }

  @held.add(@next)
  replace(edit @next, @next + 1)
}

fn Line.leave(edit self, number: Int) {
  claim every other: Int {
    @held.has(other) == ((old @held).has(other) and other != number)
  }

  @held.swap_remove(number)
  while @first < @next and not @held.has(@first) { @first += 1 }
  reached_front.derive(@first).wake_all()
}

fn Line.is_first(self, number: Int) -> Bool {
  claim if @held.has(number) {
    result == every other in @held { number <= other }
  }

  number == @first
}

fn Line.count_turn(edit self) { @turns += 1 }

// How many requests that take a turn have ever joined.
fn Line.turn_count(self) -> Int { @turns }

// A place is given up when it's dropped, even by a panic.
pub unique type Place { number: Int } cleanup Places.leave(number)

pub fn Place.new() -> Place { Place { number: Places.join() } }

// Returns false if the wait is canceled.
pub fn Place.wait_until_first(self) -> Bool {
  reached_front.derive(@number).wait_until(forever, () => Places.is_first(@number))
}
