// SET, UNSET, START and FINISH take their turns in the order in which they reached the server.
import random
import server/scenarios { close, kill, set_disk_fault, wait }
import ./common/batches { random_batch }
import ./common/callers { begin_slow_save, receive, send, send_at_once, send_held_up, sign_in }
import ./common/client { Client }
import ./common/setup { start_again, with_every_phase_open, with_server }
import ./common/statuses { all_open, at_start }

with scenarios

test "settings, starts and finishes keep their order, and each reply has its own status" {
  with_every_phase_open(() => {
    turns = [
      ("SET note x", "OK revision=1 withdrawn=- back=0 {all_open}"),
      ("START", "ERR running 1"),
      ("FINISH 1", "OK run=1 state=finished"),
      ("SET note y", "OK revision=2 withdrawn=- back=0 run=1 state=finished"),
      ("START", "OK run=2 state=running {at_start}"),
      ("FINISH 2", "ERR early cool"),
    ]

    for i in 0..turns.size { sign_in("turn{i}", "director") }
    set_disk_fault(:slow(4s))
    for i, (request, _) in turns { send_held_up("turn{i}", request) }
    for i, (_, reply) in turns { expect receive("turn{i}", 5s) == reply }
  })
}

test "a run can't be finished past a setting that's being saved" {
  with_every_phase_open(() => {
    begin_slow_save("SET energy 7J", 4s)
    wait(1s)
    send_held_up("deputy", "FINISH 1")
    expect receive("deputy", 4s) == "ERR early align"
  })
}

test "an UNSET of a setting with no value waits behind a SET that's being saved, and clears it" {
  with_every_phase_open(() => {
    begin_slow_save("SET note x", 4s)
    send_held_up("deputy", "UNSET note")
    expect receive("director", 4s) == "OK revision=1 withdrawn=- back=0 {all_open}"
    expect send_at_once("instruments", "READY 1 align 60000 note@1") == "OK id=1.6 {all_open}"
    expect receive("deputy", 5s) == "OK withdrawn=1.6 back=0 {all_open}"
    expect send("deputy", "GET note") == "ERR unset note"
  })
}

test "a SET behind its own connection's save goes before one that's sent later" {
  with_every_phase_open(() => {
    if each(true, false) {
      begin_slow_save("SET target gold\nSET energy 500J", 4s)
      set_disk_fault(:ok)
      wait(2.4s)
    } else {
      begin_slow_save("SET target gold", 4s)
      set_disk_fault(:ok)
      wait(900ms)
      send_held_up("director", "SET energy 500J")
      wait(1.4s)
    }

    expect send("deputy", "SET energy 5J").starts_with("OK revision=3 ")
    expect receive("director").lines().count(line => line.starts_with("OK revision=2 ")) == 2
    wait(1s)
    expect send("deputy", "GET energy") == "OK revision=3 value=5J"
    kill()
    start_again()
    expect send("visitor", "GET energy") == "OK revision=3 value=5J"
  })
}

test "a SET that its caller gave up on doesn't undo a SET or UNSET that's sent later" {
  with_every_phase_open(() => {
    begin_slow_save("SET target gold\nSET energy 500J", 4s)
    set_disk_fault(:ok)
    wait(2s)
    if each(true, false) { close("director") }
    wait(500ms)
    (request, ending) = each(("SET energy 5J", " value=5J"), ("UNSET energy", "ERR unset energy"))
    expect send("deputy", request).starts_with("OK ")
    wait(1s)
    expect send("deputy", "GET energy").ends_with(ending)
  })
}

test "an UNSET behind its own connection's save goes before a FINISH that's sent later" {
  with_every_phase_open(() => {
    begin_slow_save("SET note x\nUNSET target", 4s)
    set_disk_fault(:ok)
    wait(1s)
    expect send("deputy", "FINISH 1") == "ERR early align"
  })
}

test "an UNSET that's dropped gives up its turn to a FINISH that's sent later" {
  with_every_phase_open(() => {
    begin_slow_save("SET note x\nUNSET target", 4s)
    set_disk_fault(:error)
    wait(1s)
    send_held_up("deputy", "FINISH 1")
    expect receive("director", 4s) == "ERR down"
    expect receive("deputy") == "OK run=1 state=finished"
  })
}

test "whichever connections they wait on, turns are taken in the order that they were sent" (
  seed: u64,
) {
  var rng = random.new(seed)
  with_server(() => {
    connections = List.filled_by(3, _ => Client("director"))
    var expected = List.filled(3, List<Text>()), revision = 0, has_value = false, has_run = false
    set_disk_fault(:slow(Duration.from_ms(10 + rng.below(500))), optional: true)
    for i in 0..20 {
      (request, reply) = match rng.below(6) {
        0 => {
          if replace(edit has_value, false) { revision += 1 }
          ("UNSET energy", "OK withdrawn=- ")
        }
        1 => ("START", if replace(edit has_run, true) { "ERR running 1" } else { "OK run=1 " })
        2 => ("FINISH 1", if has_run { "ERR early cool" } else { "ERR wrong_run" })
        else => {
          has_value = true
          revision += 1
          ("SET energy {i}J", "OK revision={revision} ")
        }
      }

      (chosen, renewals) = (rng.below(3), if rng.below(10) == 0 { 1_000 } else { rng.below(3) })
      connections[chosen].write("{"RENEW 2.1\n".repeat(renewals)}{request}\n")
      expected[chosen] += List.filled(renewals, "ERR wrong_run") + [reply]
      wait(Duration.from_ms(20 + rng.below(100)))
    }

    for i, connection in connections {
      heard = connection.read(11s)
      expect heard.size == expected[i].size
      for at, reply in heard { expect reply.starts_with(expected[i][at]) }
    }
  })
}

test "a run can't be finished past a stop that waits behind its own connection's save" (seed: u64) {
  var rng = random.new(seed)
  batch = random_batch(edit rng)
  with_every_phase_open(() => {
    director = Client("director")
    set_disk_fault(:slow(2s))
    director.write("SET note first\n{batch.text}")
    wait(1s)
    set_disk_fault(each(:ok, :error))
    expect send("deputy", "FINISH 1").starts_with("OK ") == (batch.status == all_open)
  })
}
