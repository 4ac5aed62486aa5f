// What becomes of the requests of a caller that has hung up.
import net
import random
import server/scenarios { close, set_disk_fault, wait }
import ../helpers
import ./common/batches { random_batch }
import ./common/callers { begin_slow_save, send, token_of }
import ./common/client { Client }
import ./common/setup { with_every_phase_open }
import ./common/statuses { aborted, all_open }

with scenarios

test "a caller that shuts down only its sending side still gets its replies" {
  with_every_phase_open(helpers.example_plan_json, () => {
    director = Client("director")
    director.write("SET energy 5.0J\nGET energy\n")
    Net.shutdown(director.socket)

    status = "run=1 state=running phase=align holding=timing open=cool"
    expect director.read()
      == ["OK revision=2 withdrawn=1.2,1.5 back=2 {status}", "OK revision=2 value=5.0J", "closed"]
  })
}

test "an abort is carried out though its caller hangs up without reading" {
  (requests, status) = each(
    ("WITHDRAW 1.5\nWITHDRAW 1.4\nABORT 1\n", aborted),
    ("UNSET target\nUNSET energy\nABORT 1\n", aborted),
    ("ABORT 1", all_open),
  )

  with_every_phase_open(() => {
    script = Client { socket: net.connect("127.0.0.1", scenarios.port) }
    script.write("AUTH {token_of("director")}\n{requests}")
    script.hang_up(is_reset: false)
    wait(1s)
    expect send("deputy", "STATUS") == "OK {status}"
  })
}

test "an abort is carried out though its caller gives up on a slow save" {
  with_every_phase_open(() => {
    begin_slow_save("SET energy 7J\nSET target gold\nABORT 1", 4s)
    set_disk_fault(:ok)
    wait(2s)
    close("director")
    wait(3s)
    expect send("deputy", "STATUS") == "OK {aborted}"
  })
}

test "however and whenever a caller hangs up, and whatever the disk does, no stop of theirs is lost" (
  seed: u64,
) {
  set_time_limit(180s)
  var rng = random.new(seed)
  batch = random_batch(edit rng)
  with_every_phase_open(() => {
    director = Client("director")
    set_disk_fault(each(:ok, :slow(2s), :error), optional: true)
    director.write(batch.text)
    pause = each(0s, 10ms, 3s)
    wait(pause)

    // A reset discards what's still on its way, so one with no pause would leave nothing to read.
    director.hang_up(is_reset: pause > 0s and each(false, true))
    wait(20s)
    expect send("deputy", "STATUS") == "OK {batch.status}"
  })
}
