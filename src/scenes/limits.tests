// Connections that have too many requests or replies waiting.
import server/scenarios { set_disk_fault, wait }
import ./common/callers { send, send_at_once }
import ./common/client { Client }
import ./common/setup { with_every_phase_open }
import ./common/statuses { aborted, all_open }

with scenarios

// Each of these gets `ERR bad_arguments`.
fn trivial_requests(count: Size) -> Text { "GET\n".repeat(count) }

test "1,000 of the longest renewals don't cost a SET behind them its place" {
  with_every_phase_open(() => {
    director = Client("director")
    set_disk_fault(:slow(3s))
    renewals = "{"RENEW 1.1".pad_end(8_192)}\r\n".repeat(1_000)
    director.write("SET target gold\n{renewals}SET energy 500J\n")
    wait(100ms)
    expect send("deputy", "SET energy 5J").starts_with("OK revision=3 ")
  })
}

test "a connection with too many requests waits, and is only closed if a SET may be out of turn" {
  with_every_phase_open(() => {
    director = Client("director")
    set_disk_fault(:slow(2s))
    director.write(
      "SET note x\n{trivial_requests(12_000)}SET energy 7J\nSET energy 500J\nABORT 1\n"
    )
    wait(1s)
    if each(true, false) {
      expect send("deputy", "SET energy 9J").starts_with("OK revision=2 ")
      expect director.read(5s)[12_001..] == ["ERR full", "closed"]
      expect send("deputy", "GET energy") == "OK revision=2 value=9J"
    } else {
      expect send("deputy", "WITHDRAW 1.5").starts_with("OK ")
      expect director.read(5s)[12_003..] == ["OK {aborted}"]
      expect send("deputy", "GET energy") == "OK revision=3 value=500J"

      // It has caught up, so other turns no longer matter.
      expect send("deputy", "SET energy 9J").starts_with("OK revision=4 ")
      director.write("SET energy 5J\n")
      expect director.read(5s) == ["OK revision=5 withdrawn=- back=0 {aborted}"]
    }

    expect send("deputy", "STATUS") == "OK {aborted}"
  })
}

test "a connection with too many replies is closed if it would hold up a stop or another's turn" {
  set_time_limit(120s)
  with_every_phase_open(() => {
    director = Client("director")
    director.write("{trivial_requests(105_000)}SET energy 500J\nABORT 1\n")
    wait(1s)
    expect send_at_once("deputy", "SET energy 9J") == "OK revision=2 withdrawn=- back=0 {aborted}"
    expect director.read().last_items(2) == ["ERR full", "closed"]
    expect send("deputy", "GET energy") == "OK revision=2 value=9J"
  })
}

test "an abort that's past both limits waits until its caller reads or is dropped" {
  set_time_limit(120s)
  with_every_phase_open(() => {
    director = Client("director")
    director.write("{trivial_requests(120_000)}ABORT 1\n")
    wait(1s)
    expect send_at_once("deputy", "SET note x") == "OK revision=1 withdrawn=- back=0 {all_open}"
    if each(true, false) { expect director.read()[120_000..] == ["OK {aborted}"] } else { wait(1m) }
    expect send("deputy", "STATUS") == "OK {aborted}"
  })
}
