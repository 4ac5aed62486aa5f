// Callers that act at the same time, in whatever order `simulate` chooses.
import tasks
import server/scenarios
import ../helpers
import ./common/callers { send, sign_in }
import ./common/setup { with_plan, with_server }
import ./common/statuses { at_start, before_any_run, cooled }

with scenarios

test "clients that set a value at once each get a different revision" {
  with_server(() => {
    for i in 0..3 { sign_in("c{i}", "director") }
    replies = simulate(only: [], () => tasks.map_index(3, i => send("c{i}", "SET energy {i}J")))
    expect replies.sorted() == [1, 2, 3].map(n => "OK revision={n} {before_any_run}")
  })
}

test "a declaration that races with a change to its setting is refused or withdrawn" {
  with_server(() => {
    simulate(only: [], () => {
      expect send("director", "SET coolant 18C") == "OK revision=1 {before_any_run}"
      expect send("director", "START") == "OK run=1 state=running {at_start}"
      (declared, changed) = tasks.all(
        () => send("cooling", "READY 1 cool 60000 coolant@1"),
        () => send("director", "SET coolant 16C"),
      )

      was_refused = declared == "ERR stale coolant" and changed.contains("withdrawn=- back=0")
      was_withdrawn = declared.starts_with("OK id=1.1") and changed.contains("withdrawn=1.1 back=1")
      expect was_refused or was_withdrawn
      expect send("visitor", "STATUS") == "OK run=1 state=running {at_start}"
    })
  })
}

test "a declaration that races with the clearing of its setting is refused or withdrawn" {
  with_server(() => {
    for line in ["SET coolant 18C", "START"] { _ = send("director", line) }
    (declared, cleared) = simulate(
      only: [],
      () => tasks.all(
        () => send("cooling", "READY 1 cool 60000 coolant@1"),
        () => send("director", "UNSET coolant"),
      ),
    )

    was_refused = declared == "ERR unset coolant" and cleared.contains("withdrawn=- back=0")
    was_withdrawn = declared.starts_with("OK id=1.1") and cleared.contains("withdrawn=1.1 back=1")
    expect was_refused or was_withdrawn
    expect send("visitor", "STATUS") == "OK run=1 state=running {at_start}"
  })
}

test "a declaration that races with an abort doesn't count in the next run" {
  with_server(() => {
    simulate(only: [], () => {
      expect send("director", "START") == "OK run=1 state=running {at_start}"
      _ = tasks.all(
        () => send("cooling", "READY 1 cool 60000"),
        () => send("director", "ABORT 1\nSTART"),
      )
      expect send("visitor", "STATUS") == "OK run=2 state=running {at_start}"
    })
  })
}

test "NEEDS is all of one moment, though it races with a change" {
  with_plan(helpers.terms_plan_json, () => {
    for line in ["SET coolant 18C", "SET energy 5J", "SET target foil", "START"] {
      _ = send("director", line)
    }

    _ = send("cooling", "READY 1 cool 60000 coolant@1")
    _ = send("timing", "READY 1 align 60000 energy@1 1.1")
    _ = send("alignment", "READY 1 align 60000 target@1 1.2")
    (_, seen) = simulate(
      only: [],
      () => tasks.all(
        () => send("director", "SET energy 7J"),
        () => send("instruments", "NEEDS arm instruments"),
      ),
    )

    heading = "OK lines=2 max_lease_ms=30000 run=1 state=running"
    before = "phase=arm holding=timing,instruments open=cool,align\nalign/alignment basis=1.3"
    expect seen == "{heading} {before}\nenergy basis=energy@1 value=5J"
      or seen == "{heading} {cooled}\nalign/alignment waiting\nenergy basis=energy@2 value=7J"
  })
}
