// Setting, reading and clearing a setting.
import io
import server/scenarios { kill, power_loss, send_sigterm }
import ../helpers
import ./common/callers { begin_watching, play, receive, send }
import ./common/setup { plan_needing_target, start_again, with_every_phase_open, with_server }
import ./common/statuses { awaiting_alignment, before_any_run }

with scenarios

test "each new value of a setting gets a new revision, even one that it had before" {
  with_server(() => {
    expect send("cooling", "GET energy") == "ERR unset energy"
    expect send("director", "SET energy 5J") == "OK revision=1 {before_any_run}"
    expect send("director", "SET energy 5J") == "OK revision=1 {before_any_run}"
    expect send("director", "SET energy 7J") == "OK revision=2 {before_any_run}"
    expect send("director", "SET energy 5J") == "OK revision=3 {before_any_run}"
    expect send("cooling", "GET energy") == "OK revision=3 value=5J"
  })
}

test "only an operator or a setting's owner changes it, and it has to be in the plan" {
  with_server(() => {
    expect send("cooling", "SET coolant 18C") == "OK revision=1 {before_any_run}"
    expect send("director", "SET coolant 16C") == "OK revision=2 {before_any_run}"
    expect send("cooling", "SET energy 5J") == "ERR forbidden"
    expect send(each("timing", "visitor"), "SET coolant 20C") == "ERR forbidden"
    expect send("director", "SET enrgy 5J") == "ERR no_such_setting enrgy"
    expect send("visitor", "GET enrgy") == "ERR no_such_setting enrgy"
    expect send("visitor", "GET coolant") == "OK revision=2 value=16C"
  })
}

fn restart_with_plan(plan_json: [u8]) {
  send_sigterm()
  io.save("plan.json", plan_json)
  start_again()
}

test "a setting that's dropped from the plan has its old value when it comes back" {
  with_every_phase_open(helpers.example_plan_json, () => {
    restart_with_plan(helpers.example_plan_json.replace(`{ "name": "target" },`, ""))
    play("""
      director> GET target
      ERR no_such_setting target
      director> UNSET target
      ERR no_such_setting target
      director> SET energy 7J
      OK revision=2 withdrawn=- back=0 run=1 state=idle
      """)

    restart_with_plan(helpers.example_plan_json)
    expect send("director", "GET target") == "OK revision=1 value=foil"
  })
}

// ## Clearing a setting

test "an UNSET that's refused changes nothing" {
  with_every_phase_open(plan_needing_target, () => {
    play("""
      cooling> UNSET target
      ERR forbidden
      cooling> UNSET power
      ERR no_such_setting power
      director> UNSET
      ERR bad_arguments
      director> UNSET target foil
      ERR bad_arguments
      director> STATUS
      OK run=1 state=running phase=arm holding=- open=cool,align,arm
      director> GET target
      OK revision=1 value=foil
      """)
  })
}

test "a rehearsal in which settings are cleared" {
  with_every_phase_open(plan_needing_target, () => {
    // The target is cleared, and a watcher hears of it at once.
    begin_watching("visitor")
    play("""
      director> UNSET target
      OK withdrawn=1.3,1.4 back=2 run=1 state=running phase=align holding=alignment open=cool
      director> BOARD
      OK lines=6 run=1 state=running phase=align holding=alignment open=cool
      cool cooling required ready id=1.1 lease_ms=600000 basis=coolant@1
      align timing required ready id=1.2 lease_ms=600000 basis=energy@1
      align alignment required withdrawn id=1.3 cause=setting:target blocked=target
      align instruments optional waiting
      arm timing required ready id=1.5 lease_ms=600000 basis=1.2
      arm instruments required withdrawn id=1.4 cause=declaration:1.3
      """)
    expect receive("visitor") == "NEWS {awaiting_alignment} withdrawals=2"

    // Alignment can't go ahead without one.
    play("""
      alignment> GET target
      ERR unset target
      alignment> NEEDS align alignment
      OK lines=1 max_lease_ms=86400000 run=1 state=running phase=align holding=alignment open=cool
      target unset
      alignment> READY 1 align 60000 target@1
      ERR unset target
      alignment> READY 1 align 60000
      ERR missing target
      """)

    // Clearing it again is no change.
    play("""
      director> UNSET target
      OK withdrawn=- back=0 run=1 state=running phase=align holding=alignment open=cool
      """)

    // A subsystem clears a setting that the plan gives it.
    play("""
      cooling> UNSET coolant
      OK withdrawn=1.1 back=1 run=1 state=running phase=cool holding=cooling open=-
      """)

    // It stays cleared through a restart and a new run.
    if each(true, false) { kill() } else { power_loss() }
    start_again()
    play("""
      director> GET target
      ERR unset target
      director> GET energy
      OK revision=1 value=5J
      director> UNSET energy
      OK withdrawn=- back=0 run=1 state=idle
      director> START
      OK run=2 state=running phase=cool holding=cooling open=-
      timing> GET energy
      ERR unset energy
      """)

    // The next foil is another target, so readiness for the last one doesn't count for it.
    play("""
      cooling> READY 2 cool 60000
      OK id=2.1 run=2 state=running phase=align holding=timing,alignment open=cool
      director> SET target foil
      OK revision=3 withdrawn=- back=0 run=2 state=running phase=align holding=timing,alignment open=cool
      alignment> READY 2 align 60000 target@1
      ERR stale target
      alignment> READY 2 align 60000 target@3
      OK id=2.2 run=2 state=running phase=align holding=timing open=cool
      """)
  })
}
