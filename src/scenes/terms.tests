// A plan with terms.
import server/scenarios { wait }
import ../helpers
import ./common/callers { play, send }
import ./common/setup { with_plan }

with scenarios

test "a rehearsal of the example plan with terms" {
  with_plan(helpers.terms_plan_json, () => {
    // Before a run.
    play("""
      director> SET energy 5J
      OK revision=1 withdrawn=- back=0 run=0 state=idle
      cooling> NEEDS align timing
      OK lines=2 max_lease_ms=86400000 run=0 state=idle
      energy basis=energy@1 value=5J
      cool/cooling waiting
      cooling> NEEDS cool cooling
      OK lines=1 max_lease_ms=60000 run=0 state=idle
      coolant unset
      timing> NEEDS arm timing
      OK lines=0 max_lease_ms=86400000 run=0 state=idle
      timing> NEEDS cool timing
      ERR no_such_participant timing
      timing> NEEDS fire nobody
      ERR no_such_phase fire
      timing> NEEDS align
      ERR bad_arguments
      """)

    // The order of refusals, and the edge of the lease.
    play("""
      director> START
      OK run=1 state=running phase=cool holding=cooling open=-
      timing> READY 1 align 60000
      ERR early cool
      cooling> READY 1 cool 60001
      ERR missing coolant
      cooling> READY 1 cool 60001 coolant@1
      ERR unset coolant
      cooling> SET coolant 18C
      OK revision=1 withdrawn=- back=0 run=1 state=running phase=cool holding=cooling open=-
      cooling> READY 1 cool 60001 coolant@1
      ERR lease_too_long 60000
      cooling> READY 1 cool 60000 coolant@1
      OK id=1.1 run=1 state=running phase=align holding=timing,alignment open=cool
      """)

    // The board shows that timing could go ahead, and alignment can't.
    play("""
      director> BOARD
      OK lines=6 run=1 state=running phase=align holding=timing,alignment open=cool
      cool cooling required ready id=1.1 lease_ms=60000 basis=coolant@1
      align timing required waiting
      align alignment required waiting blocked=align/timing,target
      align instruments optional waiting blocked=target
      arm timing required waiting
      arm instruments required waiting blocked=align/alignment
      """)

    // Every need has to be named, and not only relied on through others.
    play("""
      timing> READY 1 align 60000
      ERR missing energy,cool/cooling
      timing> READY 1 align 60000 1.1 energy@1
      OK id=1.2 run=1 state=running phase=align holding=alignment open=cool
      director> SET target foil
      OK revision=1 withdrawn=- back=0 run=1 state=running phase=align holding=alignment open=cool
      instruments> READY 1 align 60000
      ERR missing target
      alignment> READY 1 align 60000 1.1
      ERR missing align/timing,target
      alignment> READY 1 align 60000 target@1 1.2 1.1
      OK id=1.3 run=1 state=running phase=arm holding=timing,instruments open=cool,align
      instruments> READY 1 arm 30000 1.3
      ERR missing energy
      instruments> NEEDS arm instruments
      OK lines=2 max_lease_ms=30000 run=1 state=running phase=arm holding=timing,instruments open=cool,align
      align/alignment basis=1.3
      energy basis=energy@1 value=5J
      instruments> READY 1 arm 30000 1.3 energy@1
      OK id=1.4 run=1 state=running phase=arm holding=timing open=cool,align
      timing> READY 1 arm 86400000
      OK id=1.5 run=1 state=running phase=arm holding=- open=cool,align,arm
      """)

    // The energy can no longer change unnoticed.
    play("""
      director> SET energy 500J
      OK revision=2 withdrawn=1.2,1.3,1.4 back=2 run=1 state=running phase=align holding=timing,alignment open=cool
      timing> READY 1 align 60000 energy@1
      ERR stale energy
      director> BOARD
      OK lines=6 run=1 state=running phase=align holding=timing,alignment open=cool
      cool cooling required ready id=1.1 lease_ms=60000 basis=coolant@1
      align timing required withdrawn id=1.2 cause=setting:energy
      align alignment required withdrawn id=1.3 cause=declaration:1.2 blocked=align/timing
      align instruments optional waiting
      arm timing required ready id=1.5 lease_ms=86400000 basis=-
      arm instruments required withdrawn id=1.4 cause=setting:energy blocked=align/alignment
      """)

    // An aborted run's declarations meet no need.
    play("""
      director> ABORT 1
      OK run=1 state=aborted
      director> START
      OK run=2 state=running phase=cool holding=cooling open=-
      timing> NEEDS align timing
      OK lines=2 max_lease_ms=86400000 run=2 state=running phase=cool holding=cooling open=-
      energy basis=energy@2 value=500J
      cool/cooling waiting
      cooling> READY 2 cool 60000 coolant@1
      OK id=2.1 run=2 state=running phase=align holding=timing,alignment open=cool
      timing> READY 2 align 60000 energy@2 1.1
      ERR not_standing 1.1
      """)
  })
}

test "NEEDS doesn't offer a declaration whose lease ended while nobody was looking" {
  with_plan(helpers.terms_plan_json, () => {
    for line in ["SET coolant 18C", "START"] { _ = send("director", line) }
    _ = send("cooling", "READY 1 cool 2000 coolant@1")
    expect send("timing", "NEEDS align timing").ends_with("\ncool/cooling basis=1.1")
    wait(2s)
    expect send("timing", "NEEDS align timing").ends_with("\ncool/cooling waiting")
  })
}
