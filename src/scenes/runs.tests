// Runs, and the leases of their declarations. src/commands.tests has most of their rules.
import server/scenarios { close, move_clock, set_disk_fault, wait }
import ./common/callers { send }
import ./common/setup { with_server }
import ./common/statuses { at_start, cooled }

with scenarios

test "an operator starts and aborts one run at a time" {
  with_server(() => {
    expect send("visitor", "STATUS") == "OK run=0 state=idle"
    expect send("cooling", "START") == "ERR forbidden"
    expect send("director", "START") == "OK run=1 state=running {at_start}"
    expect send("director", "START") == "ERR running 1"
    expect send("cooling", "ABORT 1") == "ERR forbidden"
    expect send("director", "ABORT 1") == "OK run=1 state=aborted"
    expect send("director", "START") == "OK run=2 state=running {at_start}"
    expect send("director", "ABORT 1") == "ERR wrong_run"
  })
}

test "a lease outlasts its connection, and ends on time whatever the date or the disk does" {
  with_server(() => {
    expect send("director", "START") == "OK run=1 state=running {at_start}"
    expect send("cooling", "READY 1 cool 10000") == "OK id=1.1 run=1 state=running {cooled}"
    close("cooling")
    move_clock(each(-1h, -30s, 0s, 1h))
    set_disk_fault(each(:ok, :full), optional: true)  // An expiry needn't write anything.
    wait(9s)
    expect send("visitor", "STATUS") == "OK run=1 state=running {cooled}"
    wait(1s)
    expect send("visitor", "STATUS") == "OK run=1 state=running {at_start}"
  })
}

test "a participant who renews in time isn't blamed for the expiry of their support" {
  with_server(() => {
    _ = send("director", "START")
    expect send("cooling", "READY 1 cool 1000").ends_with(cooled)
    expect send("timing", "READY 1 align 3000 1.1").starts_with("OK id=1.2 ")
    wait(2s)
    expect send("timing", "RENEW 1.2") == "ERR not_standing 1.2"
    wait(2s)
    expect send("visitor", "BOARD").contains("withdrawn id=1.2 cause=declaration:1.1\n")
  })
}
