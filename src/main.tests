// How the server starts and shuts down. scenes/ has the tests of what it does in between.
import server/scenarios { checkpoint, send_sigterm, start }
import ./helpers
import ./scenes/common/callers { begin_slow_save, callers, receive, send, send_held_up }
import ./scenes/common/setup { tokens_setting, with_every_phase_open, with_server }
import ./scenes/common/statuses { before_any_run }

with scenarios

// ## Starting

test "the server doesn't start unless everyone in the plan has a token, under a valid name" {
  with_server(() => {
    send_sigterm()
    since = checkpoint()
    start([tokens_setting(each(callers.filter(name => name != "timing"), callers + ["Big Ben"]))])
    expect since.exit_codes() == [2]
  })
}

test "bad terms stop the server from starting, and it says whose they are and why" {
  (from, to, entry, reason) = each(
    ("60000}", `60000}, {"who": "timing"}`, "timing in phase cool", "aren't in that phase"),
    ("60000", "0", "cooling in phase cool", "must be 1 to 86400000"),
    (`"cool/cooling"`, `"cool/cooling", "power"`, "timing in phase align", "isn't in the plan"),
    (`"cool/cooling"`, `"cool/cooling", "cool/timing"`, "timing in phase align", "in the plan"),
    (`"cool/cooling"`, `"cool/cooling", "cool/"`, "timing in phase align", "malformed"),
    (`"cool/cooling"`, `"cool/cooling", "energy"`, "timing in phase align", "repeated"),
    (`["target"]`, `["target", "arm/timing"]`, "instruments in phase align", "later"),
    (`"energy"]`, `"energy", "align/instruments"]`, "instruments in phase arm", "optional"),
    (`"cool/cooling"`, `"cool/cooling", "align/alignment"`, "alignment in phase align", "circle"),
    (`"cool/cooling"`, `"cool/cooling", "align/timing"`, "timing in phase align", "circle"),
  )

  scenarios.run(
    main,
    settings: [tokens_setting(callers), "--listen", "127.0.0.1:8090", "--plan", "plan.json"],
    files: [
      ("plan.json", helpers.terms_plan_json),
      ("bad.json", helpers.terms_plan_json.replace(from, to)),
    ],
    () => {
      send_sigterm()
      since = checkpoint()
      start(["--listen", "127.0.0.1:8090", "--plan", "bad.json"])
      expect since.exit_codes() == [2]
      expect since.log_lines().any(line => line.contains(entry) and line.contains(reason))
    },
  )
}

// ## Shutting down

test "a shutdown waits for the requests that have arrived" {
  with_server(() => {
    begin_slow_save("SET energy 5J\nGET energy", 2s)
    send_sigterm()
    expect receive("director") == "OK revision=1 {before_any_run}\nOK revision=1 value=5J"
  })
}

test "a shutdown doesn't wait for an idle client or a watcher" {
  with_server(() => {
    _ = send("visitor", "WATCH")
    expect send("director", "SET energy 5J") == "OK revision=1 {before_any_run}"
    since = checkpoint()
    send_sigterm()
    expect since.exit_codes() == [0]
    expect checkpoint().at - since.at < 1_000
  })
}

test "a shutdown doesn't let a run be finished past a setting that's being saved" {
  with_every_phase_open(() => {
    begin_slow_save("SET energy 7J", 9s)
    send_held_up("deputy", "FINISH 1")
    send_sigterm()
    expect receive("deputy") == ""  // The time for shutting down ran out first.
  })
}
