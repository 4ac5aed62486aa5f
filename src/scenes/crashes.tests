// What survives a crash. A test that calls `simulate` runs many times, with a different crash,
// power failure or disk fault inside that call.
import tasks
import server/scenarios { kill, power_loss, set_disk_fault, start }
import ./common/callers { send, sign_in }
import ./common/setup { start_again, with_server }
import ./common/statuses { at_start, before_any_run, cooled }

with scenarios

// A fault may have closed the earlier connections.
fn send_afresh(connection: Str, request: Str) -> Text {
  sign_in(connection, "director")
  send(connection, request)
}

test "a confirmed setting survives a power failure" {
  with_server(() => {
    expect send("director", "SET energy 5J") == "OK revision=1 {before_any_run}"
    power_loss()
    start_again()
    expect send("cooling", "GET energy") == "OK revision=1 value=5J"
  })
}

test "a restart ends the run, and its number isn't used again" {
  with_server(() => {
    expect send("director", "START") == "OK run=1 state=running {at_start}"
    expect send("cooling", "READY 1 cool 60000") == "OK id=1.1 run=1 state=running {cooled}"
    power_loss()
    start_again()
    expect send("visitor", "STATUS") == "OK run=1 state=idle"
    expect send("director", "START") == "OK run=2 state=running {at_start}"
    expect send("cooling", "READY 1 cool 60000") == "ERR wrong_run"
  })
}

test "whatever fails, a confirmed change is kept, and readiness never outlives its setting" {
  with_server(() => {
    for line in ["SET coolant 18C", "START"] { _ = send("director", line) }
    expect send("cooling", "READY 1 cool 86400000 coolant@1").ends_with(cooled)
    reply = simulate(() => send("director", "SET coolant 16C"))

    // If the reply was lost, the SET may still be under way. This waits behind it.
    expect send_afresh("after", "FINISH 9") == "ERR wrong_run"
    setting = send("after", "GET coolant")
    if setting == "OK revision=2 value=16C" {
      expect not send("after", "STATUS").contains("open=cool")
    } else {
      expect setting == "OK revision=1 value=18C" and not reply.starts_with("OK")
    }

    power_loss()
    start([])
    expect send_afresh("last", "GET coolant") == setting
  })
}

test "whatever fails, a confirmed UNSET is kept, and the old revision isn't used again" {
  with_server(() => {
    for line in ["SET coolant 18C", "START"] { _ = send("director", line) }
    expect send("cooling", "READY 1 cool 86400000 coolant@1").ends_with(cooled)
    reply = simulate(() => send("director", "UNSET coolant"))

    // If the reply was lost, the UNSET may still be under way. This waits behind it.
    expect send_afresh("after", "FINISH 9") == "ERR wrong_run"
    setting = send("after", "GET coolant")
    is_cleared = setting == "ERR unset coolant"
    if is_cleared {
      expect not send("after", "STATUS").contains("open=cool")
    } else {
      expect setting == "OK revision=1 value=18C" and not reply.starts_with("OK")
    }

    power_loss()
    start([])
    expect send_afresh("last", "GET coolant") == setting
    revision = if is_cleared { 3 } else { 2 }
    expect send("last", "SET coolant 16C").starts_with("OK revision={revision} ")
  })
}

test "whatever became of the request before it, a confirmed UNSET outlasts a crash" {
  with_server(() => {
    _ = send("director", "SET energy 5J")
    (request, name) = each(("SET target foil", "target"), ("UNSET energy", "energy"))
    _ = simulate(() => send("director", request))

    expect send_afresh("after", "UNSET {name}") == "OK {before_any_run}"
    if each(true, false) { kill() } else { power_loss() }
    start([])
    expect send_afresh("last", "GET {name}") == "ERR unset {name}"
  })
}

test "whatever fails, a run's number isn't used again once anyone has seen it" {
  with_server(() => {
    (started, seen) = simulate(
      () => tasks.all(() => send("director", "START"), () => send("cooling", "READY 1 cool 60000"))
    )

    power_loss()
    start([])
    next = send_afresh("after", "START")
    if next != "OK run=2 state=running {at_start}" {
      expect next == "OK run=1 state=running {at_start}"
      expect not started.starts_with("OK") and not seen.starts_with("OK")
    }
  })
}

test "whatever fails, a revision that anyone has seen is kept, and isn't seen with old readiness" {
  with_server(() => {
    for line in ["SET coolant 18C", "START"] { _ = send("director", line) }
    expect send("cooling", "READY 1 cool 86400000 coolant@1").ends_with(cooled)
    changed = "OK revision=2 value=16C"
    set_disk_fault(:slow(300ms), optional: true)
    (_, seen) = simulate(
      () => tasks.all(
        () => send("director", "SET coolant 16C"),
        () => List.filled_by(5, _ => send("visitor", "GET coolant\nSTATUS")),
      )
    )

    after_change = seen.filter(replies => replies.starts_with(changed))
    expect not after_change.any(replies => replies.contains("open=cool"))

    power_loss()
    set_disk_fault(:ok)
    start([])
    expect after_change.is_empty() or send_afresh("after", "GET coolant") == changed
  })
}

test "whatever fails, an aborted run doesn't come back" {
  with_server(() => {
    _ = send("director", "START")
    expect send("cooling", "READY 1 cool 86400000").ends_with(cooled)
    expect send("director", "ABORT 1") == "OK run=1 state=aborted"
    _ = simulate(() => send("director", "START"))

    status = send_afresh("after", "STATUS")
    expect not status.contains("run=1 state=running") and not status.contains("open=cool")
  })
}
