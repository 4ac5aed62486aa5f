// What a save that fails does to its caller, to the others and to the requests behind it.
import random
import server/scenarios { checkpoint, kill, power_loss, set_disk_fault, wait, write_bytes }
import ../helpers
import ./common/batches { random_batch }
import ./common/callers {
  begin_slow_save, begin_watching, receive, send, send_at_once, send_held_up, sign_in,
}
import ./common/client { Client }
import ./common/setup { plan_needing_target, start_again, with_every_phase_open, with_server }
import ./common/statuses {
  aborted, all_open, at_start, awaiting_cooling, awaiting_instruments, before_any_run, cooled,
}

with scenarios

// ## While the disk is failing

test "a failed save is logged" {
  with_server(() => {
    since = checkpoint()
    set_disk_fault(:error)
    expect send("director", "SET energy 5J") == "ERR down"
    expect since.was_logged("can't save a change")
  })
}

test "an UNSET that can't be saved closes its connection, and withdraws nothing" {
  with_every_phase_open(plan_needing_target, () => {
    set_disk_fault(each(:error, :full))
    reply = write_bytes("director", "UNSET target\n", 10s)
    expect reply.bytes() == "ERR down\n" and reply.is_closed()
    expect send("deputy", "GET target") == "OK revision=1 value=foil"
    expect send("deputy", "STATUS") == "OK {all_open}"
  })
}

test "a finish and a refusal don't need the disk, but confirming a setting's value does" {
  with_every_phase_open(() => {
    set_disk_fault(:error)
    expect send("director", "SET energy 7J") == "ERR down"
    expect send_at_once("cooling", "SET energy 7J") == "ERR forbidden"
    expect send_at_once("deputy", "START") == "ERR running 1"
    expect send_at_once("deputy", "FINISH 1") == "OK run=1 state=finished"
    expect send("deputy", "SET energy 5J") == "ERR down"
  })
}

test "a run can be carried on and aborted when the disk is full, though a setting can't be changed" {
  with_server(() => {
    expect send("director", "START") == "OK run=1 state=running {at_start}"
    set_disk_fault(:full)
    expect send("cooling", "SET coolant 18C") == "ERR down"
    expect send("visitor", "GET coolant") == "ERR unset coolant"
    sign_in("again", "cooling")
    expect send("again", "READY 1 cool 60000") == "OK id=1.1 run=1 state=running {cooled}"
    expect send("again", "RENEW 1.1") == "OK run=1 state=running {cooled}"
    expect send("director", "ABORT 1") == "OK run=1 state=aborted"
  })
}

test "after a withdrawal on a broken disk, nobody is told that the phase is still open" {
  with_server(() => {
    _ = send("director", "START")
    expect send("cooling", "READY 1 cool 86400000").ends_with(cooled)
    _ = send("timing", "WATCH")
    set_disk_fault(:error)
    expect send("director", "SET energy 5J") == "ERR down"
    expect send("cooling", "WITHDRAW 1.1").ends_with(at_start)
    expect send("visitor", "STATUS") == "OK run=1 state=running {at_start}"
    wait(6s)
    expect receive("timing").lines()
      == List.filled(2, "NEWS run=1 state=running {at_start} withdrawals=1")
  })
}

test "a withdrawal is carried out while the disk is failing, and stands once it has recovered" {
  with_every_phase_open(() => {
    begin_watching("visitor")
    status = "run=1 state=running {at_start}"
    set_disk_fault(:error)
    expect send("director", "SET note x") == "ERR down"
    expect send_at_once("cooling", "WITHDRAW 1.1") == "OK withdrawn=1.1 back=3 {status}"
    expect receive("visitor") == "NEWS {status} withdrawals=1"
    expect send_at_once("timing", "STATUS") == "OK {status}"

    set_disk_fault(:ok)
    wait(1m)
    expect send("timing", "STATUS") == "OK {status}"
    expect send("deputy", "FINISH 1") == "ERR early cool"
  })
}

test "a setting that can't be saved doesn't undo an abort that was made while it waited" {
  with_every_phase_open(() => {
    begin_slow_save("SET note x", 2s)
    wait(1s)
    expect send_at_once("deputy", "ABORT 1") == "OK run=1 state=aborted"
    set_disk_fault(:error)
    expect receive("director", 2s) == "ERR down"

    set_disk_fault(:ok)
    wait(1m)
    expect send("deputy", "STATUS") == "OK run=1 state=aborted"
  })
}

// The failed SET may have left its value on the disk, so even an UNSET that changes nothing needs
// it.
test "a SET that failed doesn't turn up after a restart, once an UNSET has been confirmed" {
  with_server(() => {
    for name in ["deputy", "another"] { sign_in(name, "director") }
    if each(false, true) {
      for line in ["SET target foil", "UNSET target"] { _ = send("director", line) }
    }

    set_disk_fault(:error)
    expect send("director", "SET target gas") == "ERR down"
    expect send("deputy", "UNSET target") == "ERR down"

    set_disk_fault(:ok)
    wait(1m)
    expect send("another", "UNSET target") == "OK {before_any_run}"
    if each(true, false) { kill() } else { power_loss() }
    start_again()
    expect send("visitor", "GET target") == "ERR unset target"
  })
}

// ## Requests behind the save

test "an abort isn't lost with the connection, when the setting before it can't be saved" {
  with_every_phase_open(() => {
    begin_watching("visitor")
    begin_slow_save("SET note x", 2s)
    send_held_up("director", "ABORT 1")
    set_disk_fault(:error)
    reply = write_bytes("director", "", 2s)
    expect reply.bytes() == "ERR down\n" and reply.is_closed()
    expect receive("visitor") == "NEWS run=1 state=aborted"
  })
}

test "behind an UNSET that fails, an abort is carried out and another UNSET isn't" {
  with_every_phase_open(plan_needing_target, () => {
    begin_slow_save("UNSET target\nUNSET energy\nABORT 1", 2s)
    set_disk_fault(:error)
    expect receive("director", 2s) == "ERR down"

    set_disk_fault(:ok)
    wait(1m)
    expect send("deputy", "STATUS") == "OK run=1 state=aborted"
    expect send("deputy", "GET energy") == "OK revision=1 value=5J"
  })
}

test "an abort is carried out though the save before it fails while it's still on its way" {
  with_every_phase_open(() => {
    director = Client("director")
    set_disk_fault(:error)
    director.write("UNSET target\nABO")
    wait(300ms)
    director.write("RT 1\n")
    expect director.read() == ["ERR down", "closed"]
    wait(50ms)
    expect send("deputy", "STATUS") == "OK {aborted}"
  })
}

test "behind a save that fails, only the stops that their caller is allowed are carried out" {
  with_every_phase_open(helpers.example_plan_json, () => {
    cooling = Client("cooling")
    set_disk_fault(:error)
    cooling.write("SET coolant 20C\nABORT 1\nWITHDRAW 1.2\nWITHDRAW 1.1\n")
    expect cooling.read() == ["ERR down", "closed"]
    expect send("deputy", "BOARD").lines().first_items(3) == [
      "OK lines=6 {awaiting_cooling}",
      "cool cooling required withdrawn id=1.1 cause=taken_back",
      "align timing required ready id=1.2 lease_ms=600000 basis=energy@1",
    ]
  })
}

test "an abort that's sent after ERR down is carried out, unless it's over 2 seconds late" {
  (pause, status) = each((1s, aborted), (3s, all_open))
  with_every_phase_open(helpers.example_plan_json, () => {
    director = Client("director")
    set_disk_fault(:error)
    director.write("UNSET target\n")
    expect director.read() == ["ERR down", "closed"]
    wait(pause)
    _ = Net.write(director.socket, "ABORT 1\n")
    wait(1s)
    expect send("deputy", "STATUS") == "OK {status}"
  })
}

// The other requests may have counted on the save, so they mustn't be run.
test "whatever is sent behind a save that fails, exactly the withdrawals and aborts are made" (
  seed: u64,
) {
  others: List<Text> = [
    "STATUS",
    "WATCH",
    "FINISH 1",
    "START",
    "SET energy 7J",
    "READY 1 align 60000",
    "ABORT 2",
    "WITHDRAW 1.9",
    "WITHDRAW",
    "RENEW 1.1".pad_end(8_192),
  ]

  var rng = random.new(seed)
  (stop, status) = each(
    ("ABORT 1", "run=1 state=aborted"),
    ("WITHDRAW 1.4", awaiting_instruments),
    ("HELLO\nABORT 1", all_open),  // Nothing is run after a line that isn't a command.
    ("STATUS", all_open),
  )

  var lines = List.filled_by(rng.below(6), _ => others[rng.below(others.size)])
  lines.insert(rng.below(lines.size + 1), stop)
  lines.insert(0, "SET note x")
  with_every_phase_open(() => {
    sent = "{lines.join("\n")}\n"
    sent_early = lines[0].size + 1 + rng.below(sent.size - lines[0].size)
    set_disk_fault(:slow(2s))
    for part in [sent[..sent_early], sent[sent_early..]] {
      expect write_bytes("director", part, 100ms).bytes() == ""
    }

    set_disk_fault(:error)
    reply = write_bytes("director", "", 2s)
    expect reply.bytes() == "ERR down\n" and reply.is_closed()
    expect send("deputy", "STATUS") == "OK {status}"
    expect send("deputy", "GET energy") == "OK revision=1 value=5J"
  })
}

// ## A save that hangs before it fails

// The director sends these parts one by one. The first save hangs for `time` after that, and fails.
fn send_behind_failing_save(parts: [Text], time: Duration, pause: Duration = 300ms) {
  wait(2m)  // A slow sync in the store's first upkeep would stop the whole scene.
  director = Client("director")
  set_disk_fault(:slow(1h))
  for part in parts {
    director.write(part)
    expect director.read(pause) == []
  }

  expect director.read(time) == []
  set_disk_fault(:error)  // A sync that has hung meets this within 30 seconds.
  expect director.read(31s) == ["ERR down", "closed"]
}

fn split_at_random(text: Str, edit rng: random.Rng) -> List<Text> {
  cuts = (List.filled_by(rng.below(4), _ => rng.below(text.size)) + [0, text.size]).sorted()
  List.filled_by(cuts.size - 1, i => text[cuts[i]..cuts[i + 1]])
}

test "an abort or a withdrawal is carried out behind a save that takes over a minute to fail" {
  cases: List<(List<Text>, Text)> = [
    (["UNSET target\nABO", "RT 1\n"], aborted),
    (["UNSET target\n{"RENEW 1.1\n".repeat(500)}ABORT 1\n"], aborted),
    (["SET coolant 20C\nSTA", "TUS\n", "WITHDRAW 1.1\n"], awaiting_cooling),
  ]

  (parts, status) = each(cases)
  with_every_phase_open(() => {
    send_behind_failing_save(parts, 65s)
    expect send("deputy", "STATUS") == "OK {status}"
  })
}

test "however long a save takes to fail, and however the lines come, no stop behind it is lost" (
  seed: u64,
) {
  var rng = random.new(seed)
  batch = random_batch(edit rng)
  var parts = split_at_random(batch.text, edit rng)
  parts[0] = "UNSET target\nFINISH 1\n{parts[0]}"
  time = Duration.from_seconds(1 + rng.below(200))  // The leases have to outlast the whole scene.
  with_every_phase_open(() => {
    send_behind_failing_save(parts, time, pause: time / 5)
    expect send("deputy", "STATUS") == "OK {batch.status}"
  })
}
