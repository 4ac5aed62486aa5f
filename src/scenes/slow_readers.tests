// Watchers that have fallen behind with their reading.
import tasks
import server/listener
import server/scenarios { set_disk_fault, wait }
import ./common/callers { send, send_at_once }
import ./common/client { Client }
import ./common/setup { with_every_phase_open }
import ./common/statuses { aborted, all_open, awaiting_cooling }

with scenarios

fn Client.watch(self) {
  @write("WATCH\n")
  expect @read() == ["OK", "NEWS {all_open} withdrawals=0"]
}

// Makes more news than the network holds, while every phase stays open.
fn put_watchers_behind() {
  instruments = Client("instruments")
  var connection = listener.wrap_outgoing(instruments.socket.id(), 1s)
  for serial in 6..606 {
    for request in ["READY 1 align 60000", "WITHDRAW 1.{serial}"] {
      connection.send("{request}\n")
      expect connection.read_line(1_000).ends_with(all_open)
    }
  }
}

test "a watcher that has fallen behind aborts the run at once" {
  with_every_phase_open(() => {
    director = Client("director")
    director.watch()
    put_watchers_behind()
    director.write("STATUS\nABORT 1\n")
    wait(1s)
    expect send("deputy", "FINISH 1") == "ERR wrong_run"

    heard = director.read()
    expect heard.size < 1_000  // It has skipped some.
    expect heard[..heard.size - 3].all(line => line.starts_with("NEWS {all_open} "))
    expect heard.last_items(3) == ["OK {all_open}", "OK {aborted}", "NEWS {aborted}"]
  })
}

test "a watcher that has fallen behind keeps its lease, and withdraws at once" {
  with_every_phase_open(cooling_lease_ms: 3_000, () => {
    cooling = Client("cooling")
    cooling.watch()
    tasks.cancel_when(
      () => {
        put_watchers_behind()
        wait(5s)
      },
      () => {
        while tasks.sleep(500ms) is :woke { _ = Net.write(cooling.socket, "RENEW 1.1\n") }
      },
    )

    expect send("deputy", "STATUS") == "OK {all_open}"
    cooling.write("WITHDRAW 1.1\n")
    wait(1s)
    expect send("deputy", "STATUS") == "OK {awaiting_cooling}"
    expect send("deputy", "FINISH 1") == "ERR early cool"
  })
}

test "a watcher that has fallen behind neither holds up a later SET nor undoes it" {
  with_every_phase_open(() => {
    director = Client("director")
    director.watch()
    put_watchers_behind()
    director.write("STATUS\nSET energy 7J\n")
    wait(1s)
    expect send_at_once("deputy", "SET energy 9J").starts_with("OK revision=3 ")
    _ = director.read()
    expect send("deputy", "GET energy") == "OK revision=3 value=9J"
  })
}

test "a watcher that has fallen behind can abort until it has been told that its save failed" {
  with_every_phase_open(() => {
    director = Client("director")
    director.watch()
    put_watchers_behind()
    set_disk_fault(:error)
    director.write("UNSET target\nSET energy 7J\n")
    wait(30s)
    expect send_at_once("deputy", "FINISH 2") == "ERR wrong_run"
    director.write("ABORT 1\n")
    wait(50ms)
    expect send("deputy", "STATUS") == "OK {aborted}"
    expect director.read().last_items(2) == ["ERR down", "closed"]
  })
}

test "a watcher that has fallen behind is dropped once it has read nothing for a minute" {
  with_every_phase_open(() => {
    director = Client("director")
    director.watch()
    put_watchers_behind()
    (pause, last) = each((50s, "NEWS {all_open} withdrawals=600"), (62s, "reset"))
    wait(pause)
    expect director.read().last() == last
  })
}
