// These tests run the real main on a simulated network, disk and clock.
import tasks
import server/scenarios {
  checkpoint, close, move_clock, send_sigterm, set_disk_fault, start, wait, write_bytes,
}
import ./helpers
import ./scenes/common/callers {
  begin_slow_save, callers, receive, send, send_held_up, sign_in, token_of,
}
import ./scenes/common/setup { tokens_setting, with_every_phase_open, with_server }
import ./scenes/common/statuses { at_start, before_any_run, cooled }

with scenarios

// ## Signing in

test "nothing is run for a client that hasn't given a valid token" {
  with_server(() => {
    (first_line, answer) = each(
      ("GET energy", "ERR sign_in_first\n"),
      ("AUTH director", "ERR bad_token\n"),
      ("AUTH ", "ERR bad_token\n"),
    )
    reply = write_bytes("stranger", "{first_line}\nSET energy 5J\n", 1s)
    expect reply.bytes() == answer and reply.is_closed()
    expect send("visitor", "GET energy") == "ERR unset energy"
  })
}

test "a token that isn't UTF-8 is a bad token" {
  with_server(() => {
    stray_byte: List<u8> = [0xff]
    line = concat(["AUTH {token_of("director")}", stray_byte, "\n"])
    reply = write_bytes("stranger", line, 1s)
    expect reply.bytes() == "ERR bad_token\n" and reply.is_closed()
  })
}

// ## Runs

test "an operator starts and aborts one run at a time" {
  with_server(() => {
    expect send("visitor", "STATUS") == "OK run=0 state=idle"
    expect send("cooling", "START") == "ERR forbidden"
    expect send("director", "START") == "OK run=1 state=running {at_start}"
    expect send("director", "START") == "ERR running 1"
    expect send("cooling", "ABORT 1") == "ERR forbidden"
    expect send("director", "ABORT 1") == "OK run=1 state=aborted"
    expect send("director", "START") == "OK run=2 state=running {at_start}"
    expect send("director", "ABORT 1") == "ERR wrong_run"
  })
}

// ## While the disk is slow or failing

// ## Leases

test "a lease outlasts its connection, and ends on time whatever the date or the disk does" {
  with_server(() => {
    expect send("director", "START") == "OK run=1 state=running {at_start}"
    expect send("cooling", "READY 1 cool 10000") == "OK id=1.1 run=1 state=running {cooled}"
    close("cooling")
    move_clock(each(-1h, -30s, 0s, 1h))
    set_disk_fault(each(:ok, :full), optional: true)  // An expiry needn't write anything.
    wait(9s)
    expect send("visitor", "STATUS") == "OK run=1 state=running {cooled}"
    wait(1s)
    expect send("visitor", "STATUS") == "OK run=1 state=running {at_start}"
  })
}

test "a participant who renews in time isn't blamed for the expiry of their support" {
  with_server(() => {
    _ = send("director", "START")
    expect send("cooling", "READY 1 cool 1000").ends_with(cooled)
    expect send("timing", "READY 1 align 3000 1.1").starts_with("OK id=1.2 ")
    wait(2s)
    expect send("timing", "RENEW 1.2") == "ERR not_standing 1.2"
    wait(2s)
    expect send("visitor", "BOARD").contains("withdrawn id=1.2 cause=declaration:1.1\n")
  })
}

// ## Watching

test "a watcher hears of each change in the status, and can still send requests" {
  with_server(() => {
    expect send("cooling", "WATCH") == "OK\nNEWS run=0 state=idle"
    _ = send("director", "START")
    expect receive("cooling") == "NEWS run=1 state=running {at_start} withdrawals=0"
    expect send("cooling", "READY 1 cool 60000")
      == "OK id=1.1 run=1 state=running {cooled}\nNEWS run=1 state=running {cooled} withdrawals=0"
    expect send("cooling", "RENEW 1.1") == "OK run=1 state=running {cooled}"
    _ = send("director", "WITHDRAW 1.1")
    expect receive("cooling") == "NEWS run=1 state=running {at_start} withdrawals=1"
    _ = send("director", "ABORT 1")
    expect receive("cooling") == "NEWS run=1 state=aborted"
  })
}

test "a watcher hears of an expiry when it happens, even partway through sending a line" {
  with_server(() => {
    _ = send("director", "START")
    _ = send("visitor", "WATCH")
    _ = write_bytes("visitor", each("", "STA"), 10ms)
    since = checkpoint()
    _ = send("cooling", "READY 1 cool 2000")
    expect receive("visitor") == "NEWS run=1 state=running {cooled} withdrawals=0"
    expect receive("visitor", 4s) == "NEWS run=1 state=running {at_start} withdrawals=1"
    expect 2_000 <= checkpoint().at - since.at < 2_200
  })
}

test "a quiet watcher is sent the status every five seconds, and stays connected" {
  with_server(() => {
    _ = send("visitor", "WATCH")
    wait(2m)
    expect receive("visitor").lines() == List.filled(24, "NEWS run=0 state=idle")
  })
}

test "watchers all end up with the last status when several participants declare at once" {
  with_server(() => {
    for name in ["director", "visitor"] { _ = send(name, "WATCH") }
    _ = send("director", "START")
    _ = send("cooling", "READY 1 cool 60000")
    simulate(only: [], () => {
      _ = tasks.map(
        ["timing", "alignment", "instruments"],
        name => send(name, "READY 1 align 60000"),
      )
      for name in ["director", "visitor"] {
        expect receive(name)
          .ends_with("phase=arm holding=timing,instruments open=cool,align withdrawals=0")
      }
    })
  })
}

// Sends each request while the director, who is watching, waits for a SET, so that they all take
// effect before that watcher can look. Returns what it hears after its reply, well before a
// heartbeat.
fn news_after_burst(requests: [(Text, Text)]) -> Text {
  for i, (caller, _) in requests { sign_in("burst{i}", caller) }
  _ = send("director", "WATCH")
  begin_slow_save("SET energy 5J", 1s)
  for i, (_, line) in requests { expect send("burst{i}", line).starts_with("OK") }
  (reply, news) = receive("director", 2s).cut('\n')
  expect reply.starts_with("OK revision=1 ")
  news else ""
}

test "a watcher hears at once of a withdrawal that was made good before it looked" {
  with_server(() => {
    _ = send("director", "START")
    expect send("cooling", "READY 1 cool 60000").ends_with(cooled)
    expect news_after_burst([("cooling", "WITHDRAW 1.1"), ("cooling", "READY 1 cool 60000")])
      == "NEWS run=1 state=running {cooled} withdrawals=1"
  })
}

test "a watcher hears at once of a new run, even if it never saw the last one end" {
  with_server(() => {
    _ = send("director", "START")
    sign_in("deputy", "director")
    _ = send("deputy", "WATCH")
    begin_slow_save("SET energy 5J", 1s)
    send_held_up("deputy", "START")
    sign_in("another", "director")
    expect send("another", "ABORT 1") == "OK run=1 state=aborted"

    status = "run=2 state=running {at_start}"
    expect receive("deputy", 2s) == "OK {status}\nNEWS {status} withdrawals=0"
  })
}

test "a watcher hears at once of an abort, even when nobody was ready" {
  with_server(() => {
    _ = send("director", "START")
    expect news_after_burst([("director", "ABORT 1")]) == "NEWS run=1 state=aborted"
  })
}

test "a watcher that stops reading holds nobody up, and then skips to the latest status" {
  with_server(() => {
    _ = send("director", "START")
    _ = send("visitor", "WATCH")
    for serial in 1..=500 {
      expect send("cooling", "READY 1 cool 60000").ends_with(cooled)
      expect send("cooling", "WITHDRAW 1.{serial}").ends_with(at_start)
    }

    heard = receive("visitor").lines()
    expect heard.size < 1_000
    expect heard.last() == "NEWS run=1 state=running {at_start} withdrawals=500"
  })
}

test "a watcher that always has another request waiting still gets news between its replies" {
  with_server(() => {
    _ = send("director", "WATCH")
    requests = List.filled_by(50, i => "START\nABORT {i + 1}").join("\n")
    heard = send("director", requests).lines()
    expect heard.count(line => line.starts_with("OK ")) == 100
    expect heard.chunks(5).all(lines => lines.any(line => line.starts_with("NEWS ")))
    expect heard.last() == "NEWS run=50 state=aborted"
  })
}

// ## Connections

test "a line that isn't a command closes the connection, and the lines after it aren't run" {
  with_server(() => {
    expect send("director", "SET energy") == "ERR bad_arguments"
    reply = write_bytes("director", "HELLO\nSET energy 5J\n", 1s)
    expect reply.bytes() == "ERR unknown_command\n" and reply.is_closed()
    expect send("cooling", "GET energy") == "ERR unset energy"
  })
}

test "a value in another encoding is refused as a bad argument, and the connection stays open" {
  with_server(() => {
    latin1_degree: List<u8> = [0xb0]
    reply = write_bytes("cooling", concat(["SET coolant 18", latin1_degree, "C\n"]), 1s)
    expect reply.bytes() == "ERR bad_arguments\n"
    expect send("cooling", "GET coolant") == "ERR unset coolant"
  })
}

test "a line that's too long closes the connection" {
  with_server(() => {
    _ = send("director", each("STATUS", "WATCH"))
    reply = write_bytes("director", "SET energy {"5".repeat(9_000)}\n", 1s)
    expect reply.bytes() == "ERR too_long\n" and reply.is_closed()
  })
}

test "a line that has begun has 30 seconds to end" {
  with_server(() => {
    for _ in 0..3 {
      _ = write_bytes("director", "STA", 29s)
      expect send("director", "TUS") == "OK run=0 state=idle"
    }

    expect not write_bytes("director", "STA", 20s).is_closed()
    expect write_bytes("director", "RT", 11s).is_closed()
    expect send("visitor", "STATUS") == "OK run=0 state=idle"
  })
}

// ## Starting

test "the server doesn't start unless everyone in the plan has a token, under a valid name" {
  with_server(() => {
    send_sigterm()
    since = checkpoint()
    start([tokens_setting(each(callers.filter(name => name != "timing"), callers + ["Big Ben"]))])
    expect since.exit_codes() == [2]
  })
}

test "bad terms stop the server from starting, and it says whose they are and why" {
  (from, to, entry, reason) = each(
    ("60000}", `60000}, {"who": "timing"}`, "timing in phase cool", "aren't in that phase"),
    ("60000", "0", "cooling in phase cool", "must be 1 to 86400000"),
    (`"cool/cooling"`, `"cool/cooling", "power"`, "timing in phase align", "isn't in the plan"),
    (`"cool/cooling"`, `"cool/cooling", "cool/timing"`, "timing in phase align", "in the plan"),
    (`"cool/cooling"`, `"cool/cooling", "cool/"`, "timing in phase align", "malformed"),
    (`"cool/cooling"`, `"cool/cooling", "energy"`, "timing in phase align", "repeated"),
    (`["target"]`, `["target", "arm/timing"]`, "instruments in phase align", "later"),
    (`"energy"]`, `"energy", "align/instruments"]`, "instruments in phase arm", "optional"),
    (`"cool/cooling"`, `"cool/cooling", "align/alignment"`, "alignment in phase align", "circle"),
    (`"cool/cooling"`, `"cool/cooling", "align/timing"`, "timing in phase align", "circle"),
  )

  scenarios.run(
    main,
    settings: [tokens_setting(callers), "--listen", "127.0.0.1:8090", "--plan", "plan.json"],
    files: [
      ("plan.json", helpers.terms_plan_json),
      ("bad.json", helpers.terms_plan_json.replace(from, to)),
    ],
    () => {
      send_sigterm()
      since = checkpoint()
      start(["--listen", "127.0.0.1:8090", "--plan", "bad.json"])
      expect since.exit_codes() == [2]
      expect since.log_lines().any(line => line.contains(entry) and line.contains(reason))
    },
  )
}

// ## Shutting down

test "a shutdown waits for the requests that have arrived" {
  with_server(() => {
    begin_slow_save("SET energy 5J\nGET energy", 2s)
    send_sigterm()
    expect receive("director") == "OK revision=1 {before_any_run}\nOK revision=1 value=5J"
  })
}

test "a shutdown doesn't wait for an idle client or a watcher" {
  with_server(() => {
    _ = send("visitor", "WATCH")
    expect send("director", "SET energy 5J") == "OK revision=1 {before_any_run}"
    since = checkpoint()
    send_sigterm()
    expect since.exit_codes() == [0]
    expect checkpoint().at - since.at < 1_000
  })
}

test "a shutdown doesn't let a run be finished past a setting that's being saved" {
  with_every_phase_open(() => {
    begin_slow_save("SET energy 7J", 9s)
    send_held_up("deputy", "FINISH 1")
    send_sigterm()
    expect receive("deputy") == ""  // The time for shutting down ran out first.
  })
}
