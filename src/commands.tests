// These tests send lines of the protocol straight to a Barrier. Most use the example plan.
import json
import random
import ./helpers
import ./model { Model }
import ./model_plans
import ./protocol
import ./values { Setting }

type Rehearsal {
  plan: Plan = helpers.example_plan(),
  barrier: Barrier = Barrier(0, Map()),
  now: MonotonicTime,
}

// Run 1 has just started.
fn Rehearsal.new() -> Rehearsal {
  var rehearsal = Rehearsal { now: Clock.monotonic() }
  rehearsal.must("director", "START")
  rehearsal
}

fn Rehearsal.send(edit self, caller: Name, line: Str) -> Text {
  @barrier.advance_to(@now)
  match protocol.parse(line) {
    :query(query) => answer(@barrier, @plan, query)
    :command(command) => {
      outcome = run(edit @barrier, @plan, caller, command)
      with_status(outcome, @barrier, @plan)
    }
    :watch => panic("WATCH needs a connection")
  } catch reason {
    "ERR {reason.words()}"
  }
}

fn Rehearsal.must(edit self, caller: Name, line: Str) {
  reply = @send(caller, line)
  if not reply.starts_with("OK") { panic("{line} got {reply}") }
}

// Every phase is open, and each lease is a minute except cooling's.
fn all_ready(cooling_lease_ms: Int = 60_000) -> Rehearsal {
  var it = Rehearsal()
  for line in ["SET energy 5J", "SET target foil", "SET coolant 18C"] { it.must("director", line) }
  it.must("cooling", "READY 1 cool {cooling_lease_ms} coolant@1")  // 1.1
  it.must("timing", "READY 1 align 60000 energy@1")                // 1.2
  it.must("alignment", "READY 1 align 60000 target@1 1.1")         // 1.3
  it.must("timing", "READY 1 arm 60000 1.2")                       // 1.4
  it.must("instruments", "READY 1 arm 60000 1.3")                  // 1.5
  it
}

fn Rehearsal.standing(self) -> Text {
  list(@barrier.standing.map(declaration => "{declaration.id}"))
}

// The part of the status that says where the group is.
fn Rehearsal.position(edit self) -> Text {
  words = @send("visitor", "STATUS")
  words.words().filter(word => word.starts_with("phase=") or word.starts_with("holding=")).join(" ")
}

// ## Phases

test "each phase opens when the last of its required participants is ready" {
  var it = Rehearsal()
  expect it.position() == "phase=cool holding=cooling"
  expect it.send("cooling", "READY 1 cool 60000")
    == "OK id=1.1 run=1 state=running phase=align holding=timing,alignment open=cool"
  it.must("alignment", "READY 1 align 60000")
  expect it.position() == "phase=align holding=timing"
  it.must("timing", "READY 1 align 60000")
  expect it.position() == "phase=arm holding=timing,instruments"
  it.must("instruments", "READY 1 arm 60000")
  expect it.send("timing", "READY 1 arm 60000")
    == "OK id=1.5 run=1 state=running phase=arm holding=- open=cool,align,arm"
}

test "an optional participant doesn't stand in for a required one" {
  var it = Rehearsal()
  it.must("cooling", "READY 1 cool 60000")
  it.must("instruments", "READY 1 align 60000")
  it.must("timing", "READY 1 align 60000")
  expect it.position() == "phase=align holding=alignment"
}

test "a declaration needs a free seat in a phase that the group has reached" {
  var it = Rehearsal()
  expect it.send("cooling", "READY 1 warm 60000") == "ERR no_such_phase warm"
  expect it.send(each("timing", "director", "visitor"), "READY 1 cool 60000") == "ERR forbidden"
  expect it.send("timing", "READY 1 align 60000") == "ERR early cool"
  it.must("cooling", "READY 1 cool 60000")
  expect it.send("cooling", "READY 1 cool 60000") == "ERR already 1.1"
}

test "readiness from an aborted run doesn't count, whether it came before the abort or after" {
  var it = Rehearsal()
  it.must("cooling", "READY 1 cool 60000")
  it.must("director", "ABORT 1")
  expect it.send("cooling", "READY 1 cool 60000") == "ERR wrong_run"
  expect it.send("cooling", "READY 2 cool 60000") == "ERR wrong_run"
  it.must("director", "START")
  expect it.send("cooling", "READY 1 cool 60000") == "ERR wrong_run"
  expect it.position() == "phase=cool holding=cooling"
}

test "an operator finishes a run only while every phase is open" {
  var it = all_ready()
  it.must("timing", "WITHDRAW 1.4")
  expect it.send("director", "FINISH 1") == "ERR early arm"
  it.must("timing", "READY 1 arm 60000")
  expect it.send("timing", "FINISH 1") == "ERR forbidden"
  expect it.send("director", "FINISH 1") == "OK run=1 state=finished"
  it.must("director", "START")
  expect it.position() == "phase=cool holding=cooling"
}

// ## Changes

test "a declaration is taken back by its participant or an operator, with what relied on it" {
  var it = all_ready()
  expect it.send(each("instruments", "visitor"), "WITHDRAW 1.3") == "ERR forbidden"
  expect it.send(each("alignment", "director"), "WITHDRAW 1.3")
    == "OK withdrawn=1.3,1.5 back=2 run=1 state=running phase=align holding=alignment open=cool"
  expect it.send("alignment", "WITHDRAW 1.3") == "ERR not_standing 1.3"
}

test "losing an optional participant sets the group back only through those who relied on it" {
  var it = Rehearsal()
  it.must("cooling", "READY 1 cool 60000")
  it.must("instruments", "READY 1 align 60000")
  it.must("timing", "READY 1 align 60000")
  (basis, setback) = each(("", "1.2 back=0"), ("1.2", "1.2,1.4 back=1"))
  it.must("alignment", "READY 1 align 60000 {basis}")
  expect it.send("instruments", "WITHDRAW 1.2").starts_with("OK withdrawn={setback} ")
}

test "a change withdraws what relied on it, directly or through others, and nothing else" {
  var it = all_ready()
  (line, setback, standing, position) = each(
    ("SET coolant 16C", "1.1,1.3,1.5 back=3", "1.2,1.4", "phase=cool holding=cooling"),
    ("SET energy 7J", "1.2,1.4 back=2", "1.1,1.3,1.5", "phase=align holding=timing"),
    ("SET target gas", "1.3,1.5 back=2", "1.1,1.2,1.4", "phase=align holding=alignment"),
  )
  expect it.send("director", line).starts_with("OK revision=2 withdrawn={setback} run=1")
  expect it.standing() == standing
  expect it.position() == position
}

test "setting the same value again withdraws nothing" {
  var it = all_ready()
  expect it.send("director", "SET energy 5J").starts_with("OK revision=1 withdrawn=- back=0 ")
  expect it.position() == "phase=arm holding=-"
}

test "changing a setting back doesn't bring back the readiness for its old value" {
  var it = all_ready()
  it.must("director", "SET energy 7J")
  it.must("director", "SET energy 5J")
  expect it.position() == "phase=align holding=timing"
  expect it.send("timing", "READY 1 align 60000 energy@1") == "ERR stale energy"
  it.must("timing", "READY 1 align 60000 energy@3")
}

test "clearing a setting that has no value uses up no revision" {
  var it = Rehearsal()
  expect it.send("director", "UNSET target").starts_with("OK withdrawn=- back=0 ")
  expect it.send("director", "SET target foil").starts_with("OK revision=1 ")
  for _ in 0..2 { it.must("director", "UNSET target") }
  expect it.send("director", "SET target foil").starts_with("OK revision=3 ")
}

test "only an operator or a setting's owner may clear it, even if it has no value" {
  var it = Rehearsal()
  expect it.send(each("timing", "visitor"), "UNSET coolant") == "ERR forbidden"
  it.must(each("cooling", "director"), "UNSET coolant")
}

test "no SET clears a setting" {
  var it = all_ready()
  expect it.send("director", "SET target") == "ERR bad_arguments"
  it.must("director", "SET target none")
  expect it.send("visitor", "GET target") == "OK revision=2 value=none"
}

test "declarations for later phases that didn't rely on the change count again once it's made good" {
  var it = Rehearsal()
  it.must("cooling", "SET coolant 18C")
  it.must("cooling", "READY 1 cool 60000 coolant@1")
  for name in ["timing", "alignment"] { it.must(name, "READY 1 align 60000") }
  it.must("cooling", "SET coolant 16C")
  expect it.position() == "phase=cool holding=cooling"
  it.must("cooling", "READY 1 cool 60000 coolant@2")
  expect it.position() == "phase=arm holding=timing,instruments"
}

test "a declaration is refused if any of its basis isn't current" {
  var it = Rehearsal()
  it.must("cooling", "READY 1 cool 60000")
  for line in ["ABORT 1", "START", "SET energy 5J"] { it.must("director", line) }
  it.must("cooling", "READY 2 cool 60000")
  (basis, refusal) = each(
    ("energy@2", "stale energy"),
    ("energy@0", "stale energy"),
    ("target@0", "unset target"),
    ("color@1", "no_such_setting color"),
    ("1.1", "not_standing 1.1"),  // from the aborted run
    ("2.2", "not_standing 2.2"),  // the id that this declaration would get
    ("energy", "bad_arguments"),
    ("energy@", "bad_arguments"),
    ("2.1.1", "bad_arguments"),
  )
  expect it.send("timing", "READY 2 align 60000 energy@1 2.1 {basis}") == "ERR {refusal}"
  expect it.standing() == "2.1"
}

// ## Leases

test "an expiry withdraws what relied on the declaration" {
  var it = all_ready(cooling_lease_ms: 500)
  it.now += 500ms
  expect it.position() == "phase=cool holding=cooling"
  expect it.standing() == "1.2,1.4"
}

test "a declaration counts until the moment that its lease ends" {
  var it = Rehearsal()
  it.must("cooling", "READY 1 cool 500")
  it.now += 499_999us
  expect it.position() == "phase=align holding=timing,alignment"
  it.now += 1us
  expect it.position() == "phase=cool holding=cooling"
}

test "a renewal starts the lease again, and keeps what relies on it" {
  var it = all_ready(cooling_lease_ms: 500)
  it.now += 499ms
  expect it.send(each("timing", "director"), "RENEW 1.1") == "ERR forbidden"
  it.must("cooling", "RENEW 1.1")
  it.now += 499ms
  expect it.position() == "phase=arm holding=-"
  it.now += 1ms
  expect it.send("cooling", "RENEW 1.1") == "ERR not_standing 1.1"
  expect it.send("alignment", "RENEW 1.3") == "ERR not_standing 1.3"
}

test "an id from an earlier run can't renew or withdraw a declaration in this one" {
  var it = all_ready()
  for line in ["ABORT 1", "START"] { it.must("director", line) }
  it.must("cooling", "READY 2 cool 60000")
  expect it.send("cooling", "{each("RENEW", "WITHDRAW")} 1.1") == "ERR wrong_run"
}

test "a lease is from a millisecond to a day" {
  var it = Rehearsal()
  lease = each("0", "-1", "86400001", "9223372036854775807", "18446744073709551615", "1s", "")
  expect it.send("cooling", "READY 1 cool {lease}") == "ERR bad_arguments"
  it.must("cooling", "READY 1 cool {each(1, 86_400_000)}")
}

// ## The board

test "the board shows each seat's declaration, or why its last one was withdrawn" {
  var it = all_ready(cooling_lease_ms: 500)
  it.must("timing", "WITHDRAW 1.4")
  it.must("director", "SET target gas")
  it.must("alignment", "READY 1 align 9000 1.2 target@2")
  it.now += 500ms
  expect it.send("visitor", "BOARD") == """
    OK lines=6 run=1 state=running phase=cool holding=cooling open=-
    cool cooling required withdrawn id=1.1 cause=expired
    align timing required ready id=1.2 lease_ms=60000 basis=energy@1
    align alignment required ready id=1.6 lease_ms=9000 basis=target@2,1.2
    align instruments optional waiting
    arm timing required withdrawn id=1.4 cause=taken_back
    arm instruments required withdrawn id=1.5 cause=declaration:1.3
    """

  it.must("director", "SET energy 7J")
  expect it.send("visitor", "BOARD")
    .contains("timing required withdrawn id=1.2 cause=setting:energy")
}

test "the board blames the support that fell, and not one that still stands" {
  var it = all_ready()
  it.must("instruments", "READY 1 align 60000 {each("1.2 1.3", "1.3 1.2")}")
  it.must("director", each("SET target gas", "WITHDRAW 1.3"))
  expect it.send("visitor", "BOARD").contains("optional withdrawn id=1.6 cause=declaration:1.3\n")
}

test "when several leases end unseen, the board blames the first, or a declaration's own in a tie" {
  var it = Rehearsal()
  it.must("cooling", "READY 1 cool 900")         // 1.1
  it.must("timing", "READY 1 align 500")         // 1.2
  it.must("alignment", "READY 1 align 950 1.2")  // 1.3, which falls with 1.2
  (lease_ms, cause) =
    each((499, "expired"), (500, "expired"), (501, "declaration:1.3"), (2_000, "declaration:1.3"))
  it.must("instruments", "READY 1 align {lease_ms} 1.1 1.3")
  it.now += 1s
  expect it.send("visitor", "BOARD").contains("optional withdrawn id=1.4 cause={cause}\n")
}

test "the board shows nothing of an earlier run" {
  var it = all_ready()
  for line in ["SET energy 7J", "ABORT 1"] { it.must("director", line) }
  expect it.send("visitor", "BOARD") == "OK lines=0 run=1 state=aborted"
  it.must("director", "START")
  expect it.send("visitor", "BOARD").count(" waiting") == 6
}

// ## Terms

// Run 1 has just started, on the example plan with terms, and every setting has a value.
fn with_terms() -> Rehearsal {
  var it = Rehearsal { plan: helpers.read_plan(helpers.terms_plan_json), now: Clock.monotonic() }
  for line in ["SET energy 5J", "SET target foil", "SET coolant 18C", "START"] {
    it.must("director", line)
  }

  it
}

test "a declaration that's refused for its terms changes nothing" {
  var it = with_terms()
  board = it.send("visitor", "BOARD")
  expect it.send("cooling", "READY 1 cool 60001 energy@1") == "ERR missing coolant"
  expect it.send("cooling", "READY 1 cool 60001 coolant@1") == "ERR lease_too_long 60000"
  expect it.send("visitor", "BOARD") == board
  expect it.send("cooling", "READY 1 cool 60000 energy@1 coolant@1").starts_with("OK id=1.1 ")
  expect it.send("cooling", "READY 1 cool 60001") == "ERR already 1.1"
}

test "a need isn't met by its participant's declaration for another phase" {
  var it = with_terms()
  it.must("cooling", "READY 1 cool 60000 coolant@1")        // 1.1
  it.must("timing", "READY 1 align 60000 energy@1 1.1")     // 1.2
  it.must("alignment", "READY 1 align 60000 target@1 1.2")  // 1.3
  it.must("timing", "READY 1 arm 60000 1.2")                // 1.4
  it.must("alignment", "WITHDRAW 1.3")
  expect it.send("alignment", "READY 1 align 60000 target@1 1.4") == "ERR missing align/timing"
}

test "the longest lease also ends what needs it, and runs from the last renewal" {
  var it = with_terms()
  it.must("cooling", "READY 1 cool 60000 coolant@1")
  it.must("timing", "READY 1 align 86400000 energy@1 1.1")
  it.now += 59s
  it.must("cooling", "RENEW 1.1")
  it.now += 59s
  expect it.position() == "phase=align holding=alignment"
  it.now += 1s
  expect it.position() == "phase=cool holding=cooling"
  expect it.standing() == "-"
}

test "a setting that has a revision but no value is shown like one that was never set" {
  plan = helpers.read_plan(helpers.terms_plan_json)
  var settings = Map<Name, Setting>()
  settings["coolant"] = Setting { value: none, revision: 2 }
  var cleared = Rehearsal { plan, barrier: Barrier(0, settings), now: Clock.monotonic() }
  var never_set = Rehearsal { plan, now: Clock.monotonic() }
  cleared.must("director", "START")
  never_set.must("director", "START")

  (line, ending) = each(
    ("GET coolant", "ERR unset coolant"),
    ("READY 1 cool 60000 coolant@1", "ERR unset coolant"),
    ("READY 1 cool 60000 coolant@2", "ERR unset coolant"),
    ("NEEDS cool cooling", "coolant unset"),
    ("BOARD", "waiting blocked=coolant"),
  )
  reply = cleared.send("cooling", line)
  expect reply == never_set.send("cooling", line)
  expect reply.lines().any(shown => shown.ends_with(ending))
}

// Declares with just the basis and the lease that NEEDS gives, unless a need is unset or waiting.
fn Rehearsal.declare_as_needed(edit self, phase: Name, who: Name) {
  if @barrier.declaration_in(Seat { phase, participant: who }) is not none { return }
  reply = @send(who, "NEEDS {phase} {who}")
  basis = reply.words().filter_map(word => word.strip_prefix("basis="))
  if basis.size < reply.lines().size - 1 { return }

  lease = reply.words().filter_map(word => word.strip_prefix("max_lease_ms="))[0]
  line = "READY {@barrier.run} {phase} {lease} {basis.join(" ")}"
  expect line.size <= protocol.max_line_size
  @must(who, line)
}

// Finishes the run that's under way, with no help from any optional participant.
fn Rehearsal.finish(edit self) {
  plan = copy @plan
  for setting in plan.settings {
    if @barrier.settings.get(setting.name)?.value is none {
      @must(plan.operators[0], "SET {setting.name} v0")
    }
  }

  for phase in plan.phases {
    for _ in phase.required {
      for who in phase.required { @declare_as_needed(phase.name, who) }
    }
  }

  @must(plan.operators[0], "FINISH {@barrier.run}")
}

test "a READY for the most needs fits in a line, with the longest names and numbers" {
  names = List.filled_by(80, i => Name.of("k{i}".pad_end(64, '_')) else panic("it's a name"))
  phase = model_plans.Phase {
    name: names[0],
    required: ["timing"],
    terms: [model_plans.Entry { who: "timing", needs: names.map(name => "{name}") }],
  }

  plan = model_plans.Plan {
    operators: ["director"],
    settings: names.map(name => model_plans.Setting { name }),
    phases: [phase],
  }

  settings = Map.of(names, name => (name, Setting { value: "5J", revision: Int.max_value() }))
  var it = Rehearsal {
    plan: helpers.read_plan(json.encode(plan)),
    barrier: Barrier(Int.max_value() - 1, settings),
    now: Clock.monotonic(),
  }

  it.must("director", "START")
  it.finish()
}

// ## Against the model

// Takes random steps in both, and returns each request with its reply, and the board after it.
fn compare_with_model(plan_json: [u8], seed: u64) -> List<Text> {
  started = Clock.monotonic()
  var it = Rehearsal { plan: helpers.read_plan(plan_json), now: started }
  var expected = Model(json.decode<model_plans.Plan>(plan_json), tick_ms: 100)
  var rng = random.new(seed), replies = List<Text>()
  for _ in 0..200 {
    expected.wait_until(expected.now_ms + expected.random_pause_ms(edit rng))
    exchange = expected.step(edit rng)
    it.now = started + Duration.from_ms(expected.now_ms)
    reply =
      it.send(Name.of(exchange.caller) else panic("the model's callers have names"), exchange.line)
    expect exchange.replies.has(reply)
    expect it.send("visitor", "STATUS") == "OK {expected.status()}"
    expect it.barrier.standing.map(declaration => "{declaration.id}") == expected.standing()
    expect news(it.barrier, it.plan) == expected.news()
    board = it.send("visitor", "BOARD")
    expect board == expected.board()
    replies.extend(["{exchange.line}: {reply}", board])
  }

  // Wherever the steps have left a run, it can still be finished.
  if it.barrier.stage is :running { it.finish() }
  replies
}

fn compare_on_example_plan(seed: u64) -> List<Text> {
  compare_with_model(helpers.example_plan_json, seed)
}

fn compare_on_random_plan(seed: u64, has_terms: Bool = false) -> List<Text> {
  var rng = random.new(seed)
  var plan = model_plans.random_plan(edit rng)
  if has_terms { plan.add_random_terms(edit rng, tick_ms: 100) }
  compare_with_model(json.encode(plan), seed)
}

test "random rehearsals agree with the model" (seed: u64) { _ = compare_on_example_plan(seed) }

test "rehearsals of random plans agree with the model" (seed: u64) {
  _ = compare_on_random_plan(seed)
}

test "the random rehearsals get far enough to be worth comparing" {
  is_example = each(true, false)
  replies = List.filled_by(20, seed => u64(seed)).flat_map(seed => {
    if is_example { compare_on_example_plan(seed) } else { compare_on_random_plan(seed) }
  })

  for wanted in [
    "finished", "aborted", "back=3", "stale", "not_standing", "wrong_run", "early", "already",
    "cause=expired", "cause=setting:", "cause=taken_back", "cause=declaration:",
  ] {
    expect replies.any(reply => reply.contains(wanted))
  }

  expect replies.any(
    reply => reply.words().any(word => word.starts_with("withdrawn=") and word.count(",") >= 3)
  )
  expect replies.any(reply => reply.starts_with("UNSET ") and reply.contains(" back=1 "))
}

test "rehearsals of random plans with terms agree with the model" (seed: u64) {
  _ = compare_on_random_plan(seed, has_terms: true)
}

test "the random rehearsals with terms get far enough to be worth comparing" {
  replies = List
    .filled_by(20, seed => u64(seed))
    .flat_map(seed => compare_on_random_plan(seed, has_terms: true))
  wanted = [
    "finished", "back=3", "missing energy", "missing align/", "lease_too_long",
    "no_such_participant", "energy unset", "energy basis=", "/timing waiting", "/timing basis=",
    "waiting blocked=", "expired blocked=",
  ]

  expect wanted.filter(words => not replies.any(reply => reply.contains(words))) == []
}
