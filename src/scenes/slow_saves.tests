// What goes on while a save is waiting for a slow disk.
import tasks
import server/scenarios { checkpoint, close, set_disk_fault, wait, write_bytes, write_bytes_until }
import ../helpers
import ./common/callers {
  begin_slow_save, begin_watching, receive, send, send_at_once, send_held_up, sign_in,
}
import ./common/setup { plan_needing_target, with_every_phase_open, with_plan, with_server }
import ./common/statuses { all_open, at_start, awaiting_alignment, awaiting_instruments, cooled }

with scenarios

// ## Requests that don't wait

test "a slow disk holds up neither a withdrawal nor the status that shows it" {
  with_server(() => {
    _ = send("director", "START")
    expect send("cooling", "READY 1 cool 86400000").ends_with(cooled)
    begin_slow_save("SET energy 5J", 4s)
    expect send_at_once("cooling", "WITHDRAW 1.1").ends_with(at_start)
    expect send_at_once("visitor", "STATUS") == "OK run=1 state=running {at_start}"
  })
}

test "an abort doesn't wait for a setting that's being saved" {
  with_every_phase_open(() => {
    begin_watching("visitor")
    begin_slow_save("SET note x", 8s)
    wait(1s)
    expect send_at_once("deputy", "ABORT 1") == "OK run=1 state=aborted"
    expect receive("visitor") == "NEWS run=1 state=aborted"
    expect receive("director", 8s) == "OK revision=1 withdrawn=- back=0 run=1 state=aborted"
  })
}

test "a renewal that comes in time counts, though a slow disk is holding up a save" {
  with_server(() => {
    expect send("director", "START") == "OK run=1 state=running {at_start}"
    expect send("cooling", "READY 1 cool 3000") == "OK id=1.1 run=1 state=running {cooled}"
    set_disk_fault(:slow(4s))
    (_, renewed, seen) = tasks.all(
      () => send("director", "SET energy 5J"),
      () => {
        wait(2s)
        send("cooling", "RENEW 1.1")
      },
      () => {
        wait(3.5s)
        send("visitor", "STATUS")
      },
    )
    expect renewed == "OK run=1 state=running {cooled}"
    expect seen == renewed
  })
}

test "a slow disk doesn't let a declaration open a phase on a lease that has ended" {
  with_server(() => {
    _ = send("director", "START")
    _ = send("cooling", "READY 1 cool 2000")
    _ = send("timing", "READY 1 align 60000")
    begin_slow_save("SET energy 5J", 4s)
    wait(2s)
    expect send("alignment", "READY 1 align 60000") == "ERR early cool"
  })
}

test "NEEDS doesn't wait for a setting that's being saved, and its basis is good until then" {
  with_plan(helpers.terms_plan_json, () => {
    for line in ["SET coolant 18C", "START"] { _ = send("director", line) }
    heading = "OK lines=1 max_lease_ms=60000 run=1 state=running {at_start}"
    begin_slow_save("SET coolant 16C", 4s)
    expect send_at_once("visitor", "NEEDS cool cooling")
      == "{heading}\ncoolant basis=coolant@1 value=18C"
    expect send_at_once("cooling", "READY 1 cool 60000 coolant@1").starts_with("OK id=1.1 ")
    expect receive("director", 4s).starts_with("OK revision=2 withdrawn=1.1 ")
    expect send("visitor", "NEEDS cool cooling") == "{heading}\ncoolant basis=coolant@2 value=16C"
  })
}

// ## The request that's being saved

test "a setting changes once it's saved, and withdraws what was declared on it during the wait" {
  with_every_phase_open(() => {
    begin_slow_save("SET energy 7J", 4s)
    expect send_at_once("instruments", "GET energy") == "OK revision=1 value=5J"
    expect send_at_once("instruments", "WITHDRAW 1.4")
      == "OK withdrawn=1.4 back=1 {awaiting_instruments}"
    expect send_at_once("instruments", "READY 1 arm 600000 energy@2") == "ERR stale energy"
    expect send_at_once("instruments", "READY 1 arm 600000 energy@1") == "OK id=1.6 {all_open}"
    expect receive("director", 4s)
      == "OK revision=2 withdrawn=1.2,1.5,1.6 back=2 "
        + "run=1 state=running phase=align holding=timing open=cool"
  })
}

test "a setting is cleared once that's saved, and a run can't be finished past it" {
  with_every_phase_open(plan_needing_target, () => {
    begin_slow_save("UNSET target", 4s)
    send_held_up("deputy", "FINISH 1")
    expect send_at_once("visitor", "GET target") == "OK revision=1 value=foil"
    expect receive("director", 4s) == "OK withdrawn=1.3,1.4 back=2 {awaiting_alignment}"
    expect receive("deputy") == "ERR early align"
  })
}

test "a run begins once it's saved, and a second start is judged after that" {
  with_every_phase_open(() => {
    expect send("director", "ABORT 1") == "OK run=1 state=aborted"
    begin_slow_save("START", 4s)
    expect send_at_once("timing", "STATUS") == "OK run=1 state=aborted"
    expect send_at_once("cooling", "READY 2 cool 600000") == "ERR wrong_run"
    send_held_up("deputy", "START")
    expect receive("director", 4s) == "OK run=2 state=running {at_start}"
    expect receive("deputy") == "ERR running 2"
  })
}

test "a setting that's being saved takes effect even if its caller hangs up" {
  with_every_phase_open(() => {
    begin_slow_save("SET energy 7J", 4s)
    close("director")
    expect send_at_once("deputy", "GET energy") == "OK revision=1 value=5J"
    expect send("deputy", "FINISH 1") == "ERR early align"
    expect send("deputy", "GET energy") == "OK revision=2 value=7J"
  })
}

test "a reply that a slow disk held up shows a withdrawal that was made during the wait" {
  with_server(() => {
    _ = send("director", "START")
    expect send("cooling", "READY 1 cool 86400000").ends_with(cooled)
    begin_slow_save("SET energy 5J", 4s)
    expect send("cooling", "WITHDRAW 1.1").ends_with(at_start)
    expect receive("director", 4s).ends_with(at_start)
  })
}

test "a lease that ends while a slow disk holds up a reply is missing from its status" {
  with_server(() => {
    _ = send("director", "START")
    expect send("cooling", "READY 1 cool 2000").ends_with(cooled)
    set_disk_fault(:slow(4s))
    (changed, seen) = tasks.all(
      () => send("director", "SET energy 5J"),
      () => {
        wait(2s)
        send("visitor", "STATUS")
      },
    )

    expect changed.ends_with(at_start)
    expect seen == "OK run=1 state=running {at_start}"
  })
}

// ## Watchers

test "a watcher hears of an expiry, and gets its heartbeat, while a setting is being saved" {
  with_every_phase_open(() => {
    begin_watching("visitor")
    _ = send("instruments", "WITHDRAW 1.4")
    since = checkpoint()
    expect send("instruments", "READY 1 arm 2000") == "OK id=1.6 {all_open}"
    begin_slow_save("SET note x", 9s)
    _ = receive("visitor")

    news = "NEWS {awaiting_instruments} withdrawals=2"
    expect receive("visitor", 2s) == news
    expect 2_000 <= checkpoint().at - since.at < 2_200
    expect receive("visitor", 5s) == news
    expect receive("director") == ""
  })
}

test "a watcher's renewal counts from when it came, though a slow disk holds up a save" {
  with_server(() => {
    _ = send("director", "START")
    _ = send("cooling", "READY 1 cool 8000")
    _ = send("cooling", "WATCH")
    begin_slow_save("SET energy 5J", 9s)
    wait(6s)
    expect send("cooling", "RENEW 1.1").lines().has("OK run=1 state=running {cooled}")
  })
}

test "a run can't be finished past a watcher's withdrawal, though a slow disk holds up a save" {
  with_server(() => {
    sign_in("deputy", "director")
    _ = send("director", "START")
    for phase in helpers.example_plan().phases {
      for name in phase.required { _ = send(name, "READY 1 {phase.name} 60000") }
    }

    _ = send("cooling", "WATCH")
    begin_slow_save("SET energy 5J", 9s)
    wait(6s)
    expect send_at_once("cooling", "WITHDRAW 1.1").contains("OK withdrawn=1.1 back=3 ")
    expect send("deputy", "FINISH 1") == "ERR early cool"
  })
}

// Ids are given out in the order that declarations are carried out. The pause decides whether the
// watcher is due no news, news of a lease's end or its heartbeat as well.
test "a watcher's READY is carried out at once during a save, whenever and however it arrives" {
  with_server(() => {
    _ = send("director", "START")
    _ = send("cooling", "READY 1 cool 60000")
    _ = send("timing", "WATCH")
    _ = send("instruments", "READY 1 align {each(2_000, 60_000)}")
    _ = receive("timing")

    request = "READY 1 align 60000"
    sent_early = each(0, 8)
    begin_slow_save("SET energy 5J", 9s)
    _ = write_bytes("timing", request[..sent_early], 10ms)
    wait(each(0s, 3s, 6s))
    _ = receive("timing")
    [reply, _news] = send_at_once("timing", request[sent_early..]).lines()
      else panic("expected a reply, and then news")
    expect reply.starts_with("OK id=1.3 ")
    expect send("alignment", request).starts_with("OK id=1.4 ")
    expect receive("timing").contains(" open=cool,align ")
  })
}

test "a bad line closes a watcher's connection too, while a save is under way" {
  with_server(() => {
    _ = send("cooling", "WATCH")
    begin_slow_save("SET energy 5J", 9s)
    wait(6s)
    expect receive("cooling") == "NEWS run=0 state=idle"
    (line, reason) = each(("HELLO", "unknown_command"), ("5".repeat(9_000), "too_long"))
    reply =
      write_bytes_until("cooling", "{line}\nSET coolant 18C\n", 10s, so_far => so_far.is_closed())
    expect reply.bytes() == "ERR {reason}\n" and reply.is_closed()
    expect send("visitor", "GET coolant") == "ERR unset coolant"
  })
}
