// These tests send lines of the protocol straight to a Barrier that has the example plan.
import ./helpers
import ./protocol

type Rehearsal {
  plan: Plan = helpers.example_plan(),
  barrier: Barrier = Barrier(0, Map()),
  now: MonotonicTime,
}

// Run 1 has just started.
fn Rehearsal.new() -> Rehearsal {
  var rehearsal = Rehearsal { now: Clock.monotonic() }
  rehearsal.must("director", "START")
  rehearsal
}

fn Rehearsal.send(edit self, caller: Name, line: Str) -> Text {
  @barrier.advance_to(@now)
  match protocol.parse(line) {
    :query(query) => answer(@barrier, @plan, query)
    :command(command) => run(edit @barrier, @plan, caller, command)
  } catch reason {
    "ERR {reason.words()}"
  }
}

fn Rehearsal.must(edit self, caller: Name, line: Str) {
  reply = @send(caller, line)
  if not reply.starts_with("OK") { panic("{line} got {reply}") }
}

// The part of the status that says where the group is.
fn Rehearsal.position(edit self) -> Text {
  words = @send("visitor", "STATUS")
  words.words().filter(word => word.starts_with("phase=") or word.starts_with("holding=")).join(" ")
}

// ## Phases

test "each phase opens when the last of its required participants is ready" {
  var it = Rehearsal()
  expect it.position() == "phase=cool holding=cooling"
  expect it.send("cooling", "READY 1 cool 60000")
    == "OK id=1.1 run=1 state=running phase=align holding=timing,alignment open=cool"
  it.must("alignment", "READY 1 align 60000")
  expect it.position() == "phase=align holding=timing"
  it.must("timing", "READY 1 align 60000")
  expect it.position() == "phase=arm holding=timing,instruments"
  it.must("instruments", "READY 1 arm 60000")
  expect it.send("timing", "READY 1 arm 60000")
    == "OK id=1.5 run=1 state=running phase=arm holding=- open=cool,align,arm"
}

test "an optional participant doesn't stand in for a required one" {
  var it = Rehearsal()
  it.must("cooling", "READY 1 cool 60000")
  it.must("instruments", "READY 1 align 60000")
  it.must("timing", "READY 1 align 60000")
  expect it.position() == "phase=align holding=alignment"
}

test "a declaration needs a free seat in a phase that the group has reached" {
  var it = Rehearsal()
  expect it.send("cooling", "READY 1 warm 60000") == "ERR no_such_phase warm"
  expect it.send(each("timing", "director", "visitor"), "READY 1 cool 60000") == "ERR forbidden"
  expect it.send("timing", "READY 1 align 60000") == "ERR early cool"
  it.must("cooling", "READY 1 cool 60000")
  expect it.send("cooling", "READY 1 cool 60000") == "ERR already 1.1"
}

test "readiness from an aborted run doesn't count, whether it came before the abort or after" {
  var it = Rehearsal()
  it.must("cooling", "READY 1 cool 60000")
  it.must("director", "ABORT 1")
  expect it.send("cooling", "READY 1 cool 60000") == "ERR wrong_run"
  expect it.send("cooling", "READY 2 cool 60000") == "ERR wrong_run"
  it.must("director", "START")
  expect it.send("cooling", "READY 1 cool 60000") == "ERR wrong_run"
  expect it.position() == "phase=cool holding=cooling"
}

// ## Leases

test "a declaration counts until the moment that its lease ends" {
  var it = Rehearsal()
  it.must("cooling", "READY 1 cool 500")
  it.now += 499_999us
  expect it.position() == "phase=align holding=timing,alignment"
  it.now += 1us
  expect it.position() == "phase=cool holding=cooling"
}

test "a lease is from a millisecond to a day" {
  var it = Rehearsal()
  lease = each("0", "-1", "86400001", "9223372036854775807", "18446744073709551615", "1s", "")
  expect it.send("cooling", "READY 1 cool {lease}") == "ERR bad_arguments"
  it.must("cooling", "READY 1 cool {each(1, 86_400_000)}")
}
