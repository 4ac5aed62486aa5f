// The news that a watcher gets.
import tasks
import server/scenarios { checkpoint, wait, write_bytes }
import ../helpers
import ./common/callers { begin_slow_save, receive, send, send_at_once, send_held_up, sign_in }
import ./common/setup { with_every_phase_open, with_server }
import ./common/statuses { all_open, at_start, awaiting_cooling, cooled }

with scenarios

test "a watcher hears of each change in the status, and can still send requests" {
  with_server(() => {
    expect send("cooling", "WATCH") == "OK\nNEWS run=0 state=idle"
    _ = send("director", "START")
    expect receive("cooling") == "NEWS run=1 state=running {at_start} withdrawals=0"
    expect send("cooling", "READY 1 cool 60000")
      == "OK id=1.1 run=1 state=running {cooled}\nNEWS run=1 state=running {cooled} withdrawals=0"
    expect send("cooling", "RENEW 1.1") == "OK run=1 state=running {cooled}"
    _ = send("director", "WITHDRAW 1.1")
    expect receive("cooling") == "NEWS run=1 state=running {at_start} withdrawals=1"
    _ = send("director", "ABORT 1")
    expect receive("cooling") == "NEWS run=1 state=aborted"
  })
}

test "a second WATCH gets the news at once, and later news still comes just once" {
  with_every_phase_open(helpers.example_plan_json, () => {
    for _ in 0..2 {
      expect send_at_once("director", "WATCH") == "OK\nNEWS {all_open} withdrawals=0"
    }

    _ = send("cooling", "WITHDRAW 1.1")
    wait(4s)
    expect receive("director") == "NEWS {awaiting_cooling} withdrawals=1"
  })
}

test "a watcher hears of an expiry when it happens, even partway through sending a line" {
  with_server(() => {
    _ = send("director", "START")
    _ = send("visitor", "WATCH")
    _ = write_bytes("visitor", each("", "STA"), 10ms)
    since = checkpoint()
    _ = send("cooling", "READY 1 cool 2000")
    expect receive("visitor") == "NEWS run=1 state=running {cooled} withdrawals=0"
    expect receive("visitor", 4s) == "NEWS run=1 state=running {at_start} withdrawals=1"
    expect 2_000 <= checkpoint().at - since.at < 2_200
  })
}

test "a quiet watcher is sent the status every five seconds, and stays connected" {
  with_server(() => {
    _ = send("visitor", "WATCH")
    wait(2m)
    expect receive("visitor").lines() == List.filled(24, "NEWS run=0 state=idle")
  })
}

test "watchers all end up with the last status when several participants declare at once" {
  with_server(() => {
    for name in ["director", "visitor"] { _ = send(name, "WATCH") }
    _ = send("director", "START")
    _ = send("cooling", "READY 1 cool 60000")
    simulate(only: [], () => {
      _ = tasks.map(
        ["timing", "alignment", "instruments"],
        name => send(name, "READY 1 align 60000"),
      )
      for name in ["director", "visitor"] {
        expect receive(name)
          .ends_with("phase=arm holding=timing,instruments open=cool,align withdrawals=0")
      }
    })
  })
}

// Sends each request while the director, who is watching, waits for a SET, so that they all take
// effect before that watcher can look. Returns what it hears after its reply, well before a
// heartbeat.
fn news_after_burst(requests: [(Text, Text)]) -> Text {
  for i, (caller, _) in requests { sign_in("burst{i}", caller) }
  _ = send("director", "WATCH")
  begin_slow_save("SET energy 5J", 1s)
  for i, (_, line) in requests { expect send("burst{i}", line).starts_with("OK") }
  (reply, news) = receive("director", 2s).cut('\n')
  expect reply.starts_with("OK revision=1 ")
  news else ""
}

test "a watcher hears at once of a withdrawal that was made good before it looked" {
  with_server(() => {
    _ = send("director", "START")
    expect send("cooling", "READY 1 cool 60000").ends_with(cooled)
    expect news_after_burst([("cooling", "WITHDRAW 1.1"), ("cooling", "READY 1 cool 60000")])
      == "NEWS run=1 state=running {cooled} withdrawals=1"
  })
}

test "a watcher hears at once of a new run, even if it never saw the last one end" {
  with_server(() => {
    _ = send("director", "START")
    sign_in("deputy", "director")
    _ = send("deputy", "WATCH")
    begin_slow_save("SET energy 5J", 1s)
    send_held_up("deputy", "START")
    sign_in("another", "director")
    expect send("another", "ABORT 1") == "OK run=1 state=aborted"

    status = "run=2 state=running {at_start}"
    expect receive("deputy", 2s) == "OK {status}\nNEWS {status} withdrawals=0"
  })
}

test "a watcher hears at once of an abort, even when nobody was ready" {
  with_server(() => {
    _ = send("director", "START")
    expect news_after_burst([("director", "ABORT 1")]) == "NEWS run=1 state=aborted"
  })
}

test "a watcher that stops reading holds nobody up, and then skips to the latest status" {
  with_server(() => {
    _ = send("director", "START")
    _ = send("visitor", "WATCH")
    for serial in 1..=500 {
      expect send("cooling", "READY 1 cool 60000").ends_with(cooled)
      expect send("cooling", "WITHDRAW 1.{serial}").ends_with(at_start)
    }

    heard = receive("visitor").lines()
    expect heard.size < 1_000
    expect heard.last() == "NEWS run=1 state=running {at_start} withdrawals=500"
  })
}

test "a watcher that always has another request waiting still gets news between its replies" {
  with_server(() => {
    _ = send("director", "WATCH")
    requests = List.filled_by(50, i => "START\nABORT {i + 1}").join("\n")
    heard = send("director", requests).lines()
    expect heard.count(line => line.starts_with("OK ")) == 100
    expect heard.chunks(5).all(lines => lines.any(line => line.starts_with("NEWS ")))
    expect heard.last() == "NEWS run=50 state=aborted"
  })
}
