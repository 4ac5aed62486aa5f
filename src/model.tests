// A slow model of a barrier, written from SPEC.md. It shares no code with the real one. It never
// withdraws anything: it keeps every declaration that was ever made, and asks each time whether one
// still stands.
import random
import ./model_plans { Entry, Phase, Plan, callers, phase_names, setting_names }

data Record {
  run: Int,
  id: Text,
  phase: Text,
  who: Text,
  readings: List<(Text, Int)>,
  supports: List<Size>,  // positions in the history
  lease_ms: Int,
  renewed_ms: Int,
  is_taken_back: Bool = false,
  cause: Text? = none,  // why it didn't stand, at the first moment that it didn't
}

pub type Model {
  plan: Plan,
  tick_ms: Int,
  stagger_ms: Int,
  pub readonly now_ms: Int = 0,
  run: Int = 0,
  state: Text = "idle",
  changes: List<(Text, Text?)> = [],  // each new value of a setting, or none if it was cleared
  history: List<Record> = [],
}

// A request, and the replies that would be right. There are several only if it has several faults,
// since README.md doesn't say which is reported.
pub data Exchange { caller: Text, line: Text, replies: List<Text> }

fn accepted(caller: Text, line: Text, fields: Str) -> Exchange {
  Exchange { caller, line, replies: ["OK {fields}"] }
}

fn refused(caller: Text, line: Text, faults: [Text]) -> Exchange {
  Exchange { caller, line, replies: faults.map(fault => "ERR {fault}") }
}

// Each random lease is a number of ticks, less `stagger_ms` for each declaration so far.
pub fn Model.new(plan: Plan, tick_ms: Int, stagger_ms: Int = 0) -> Model {
  Model { plan, tick_ms, stagger_ms }
}

fn Model.is_operator(self, caller: Text) -> Bool { @plan.operators.has(caller) }

fn Model.revision(self, name: Str) -> Int { @changes.count(change => change.0 == name) }

fn Model.value(self, name: Str) -> Text? {
  (_, value) = try @changes.last_where(change => change.0 == name)
  value
}

fn Model.has_value(self, name: Str) -> Bool { @value(name) is not none }

fn Model.is_current(self, run: Int) -> Bool { @state == "running" and run == @run }

fn Model.stands(self, record: Record) -> Bool {
  @is_current(record.run)
    and not record.is_taken_back
    and @now_ms < record.renewed_ms + record.lease_ms
    and record.readings.all(((name, revision)) => @has_value(name) and revision == @revision(name))
    and record.supports.all(at => @stands(@history[at]))
}

pub fn Model.standing(self) -> List<Text> {
  @history.filter(record => @stands(record)).map(record => record.id)
}

// The last declaration that this participant made for this phase, in the latest run.
fn Model.latest(self, phase: Str, who: Str) -> read Record? {
  @history.last_where(record => record.run == @run and record.phase == phase and record.who == who)
}

fn Model.is_ready(self, phase: Str, who: Str) -> Bool {
  @history.any(record => record.phase == phase and record.who == who and @stands(record))
}

fn Model.holding(self, phase: Phase) -> List<Text> {
  phase.required.filter(who => not @is_ready(phase.name, who))
}

pub fn Model.open(self) -> Size {
  @plan.phases.find_where(phase => not @holding(phase).is_empty()) else @plan.phases.size
}

fn Model.phase(self) -> Phase { @plan.phases[min(@open(), @plan.phases.size - 1)] }

fn listed(items: [Text]) -> Text {
  if items.is_empty() { "-" } else { items.join(",") }
}

pub fn Model.status(self) -> Text {
  if @state != "running" { return "run={@run} state={@state}" }
  phase = @phase()
  open = listed(@plan.phases[..@open()].map(each => each.name))
  "run={@run} state=running phase={phase.name} holding={listed(@holding(phase))} open={open}"
}

pub fn Model.news(self) -> Text {
  if @state != "running" { return "NEWS {@status()}" }
  withdrawals = @history.count(record => record.run == @run and not @stands(record))
  "NEWS {@status()} withdrawals={withdrawals}"
}

pub fn Model.restart(edit self) { @state = "idle" }

fn Model.setback_since(self, before: Model) -> Text {
  withdrawn = before.standing().filter(id => not @standing().has(id))
  "withdrawn={listed(withdrawn)} back={before.open() - @open()}"
}

// ## Terms

fn Model.entry(self, phase: Str, who: Str) -> Entry {
  entries = @plan.phases.filter(each => each.name == phase).flat_map(each => each.terms)
  entries.first_where(entry => entry.who == who) else Entry { who }
}

// The position in the history of the standing declaration that a need is for, if there is one.
fn Model.find_needed(self, need: Str) -> Size? {
  @history.find_where(record => need == "{record.phase}/{record.who}" and @stands(record))
}

fn Model.state_of_need(self, need: Str) -> Text {
  if need.has('/') {
    return @find_needed(need).map(at => "basis={@history[at].id}") else "waiting"
  }

  value = @value(need) else return "unset"
  "basis={need}@{@revision(need)} value={value}"
}

fn Model.fault_in_terms(self, record: Record) -> Text? {
  entry = @entry(record.phase, record.who)
  named = record.readings.map(reading => reading.0)
    + record.supports.map(at => "{@history[at].phase}/{@history[at].who}")
  missing = entry.needs.filter(need => not named.has(need))
  if not missing.is_empty() { return "missing {listed(missing)}" }
  if record.lease_ms > entry.max_lease_ms { return "lease_too_long {entry.max_lease_ms}" }
  none
}

// ## The board

// What's wrong with a declaration of this run, if it doesn't stand.
fn Model.flaw(self, record: Record) -> Text? {
  if record.is_taken_back { return "taken_back" }
  if @now_ms >= record.renewed_ms + record.lease_ms { return "expired" }
  for (name, revision) in record.readings {
    if revision != @revision(name) { return "setting:{name}" }
  }

  at = try record.supports.first_where(at => not @stands(@history[at]))
  "declaration:{@history[at].id}"
}

fn Model.note_causes(edit self) {
  for at in 0..@history.size {
    if @history[at].run == @run and @history[at].cause is none {
      @history[at].cause = @flaw(@history[at])
    }
  }
}

// This stops at the end of each lease on the way, as someone who never looked away would.
pub fn Model.wait_until(edit self, now_ms: Int) {
  ends = @history.map(record => record.renewed_ms + record.lease_ms)
  for end in ends.filter(end => @now_ms < end <= now_ms).sorted() {
    @now_ms = end
    @note_causes()
  }

  @now_ms = now_ms
}

fn Model.basis(self, record: Record) -> List<Text> {
  record.readings.map(((name, revision)) => "{name}@{revision}")
    + record.supports.map(at => @history[at].id)
}

fn Model.readiness(self, phase: Str, who: Str) -> Text {
  blocked = @entry(phase, who).needs.filter(need => @state_of_need(need) is "unset" | "waiting")
  ending = if blocked.is_empty() { "" } else { " blocked={listed(blocked)}" }
  record = @latest(phase, who) else return "waiting{ending}"
  if record.cause is some(cause) { return "withdrawn id={record.id} cause={cause}{ending}" }
  "ready id={record.id} lease_ms={record.lease_ms} basis={listed(@basis(record))}"
}

// The reply to BOARD.
pub fn Model.board(self) -> Text {
  if @state != "running" { return "OK lines=0 {@status()}" }

  var lines = List<Text>()
  for phase in @plan.phases {
    for (role, names) in [("required", phase.required), ("optional", phase.optional)] {
      for who in names {
        lines.push("{phase.name} {who} {role} {@readiness(phase.name, who)}")
      }
    }
  }

  "OK lines={lines.size} {@status()}\n{lines.join("\n")}"
}

// ## Random steps

fn pick<T: Copy + Owned>(edit rng: random.Rng, items: [T]) -> T { items[rng.below(items.size)] }

// Most requests are made valid, so that runs get far enough for a loss to matter.
fn usually<T: Copy + Owned>(edit rng: random.Rng, likely: T, others: [T]) -> T {
  if rng.below(12) == 0 { pick(edit rng, others) } else { likely }
}

fn Model.pick_run(self, edit rng: random.Rng) -> Int {
  usually(edit rng, @run, [max(@run - 1, 0), @run + 1])
}

fn Model.pick_operator(self, edit rng: random.Rng) -> Text {
  usually(edit rng, pick(edit rng, @plan.operators), callers)
}

fn Model.pick_record(self, edit rng: random.Rng) -> Size {
  all = List.filled_by(@history.size, at => at)
  live = all.filter(at => @stands(@history[at]))
  if live.is_empty() { pick(edit rng, all) } else { usually(edit rng, pick(edit rng, live), all) }
}

// Now and then, the pause is long enough for several leases to end while nobody is looking.
pub fn Model.random_pause_ms(self, edit rng: random.Rng) -> Int {
  @tick_ms * rng.below(if rng.below(40) == 0 { 40 } else { 2 })
}

// Makes a random request, and carries it out.
pub fn Model.step(edit self, edit rng: random.Rng) -> Exchange {
  if @state != "running" and rng.below(2) == 0 { return @start(edit rng) }
  match rng.below(40) {
    0 => @start(edit rng)
    1 => @end(edit rng)
    2..=6 => @set(edit rng)
    7..=8 if not @history.is_empty() => @withdraw(edit rng)
    9..=16 if not @history.is_empty() => @renew(edit rng)
    17 => @get(edit rng)
    18 => @needs(edit rng)
    19 => @unset(edit rng)
    else => @declare(edit rng)
  }
}

// Makes a random request that doesn't wait for a save, and carries it out.
pub fn Model.step_during_save(edit self, edit rng: random.Rng) -> Exchange {
  loop {
    var trial = copy self
    exchange = trial.step(edit rng)
    if not ["SET", "UNSET", "START", "FINISH"].any(verb => exchange.line.starts_with(verb)) {
      self = trial
      return exchange
    }
  }
}

// Carries out a SET, an UNSET or a START. The request depends only on the seed and the plan, so a
// test can try it on a copy to see what to send, and carry it out when its save has ended.
pub fn Model.save(edit self, seed: Int) -> Exchange {
  var rng = random.new(u64(seed))
  match rng.below(4) {
    0 => @start(edit rng)
    1 => @unset(edit rng)
    else => @set(edit rng)
  }
}

fn Model.start(edit self, edit rng: random.Rng) -> Exchange {
  caller = @pick_operator(edit rng)
  var faults = List<Text>()
  if not @is_operator(caller) { faults.push("forbidden") }
  if @state == "running" { faults.push("running {@run}") }
  if not faults.is_empty() { return refused(caller, "START", faults) }

  @run += 1
  @state = "running"
  accepted(caller, "START", @status())
}

fn Model.end(edit self, edit rng: random.Rng) -> Exchange {
  caller = @pick_operator(edit rng)
  run = @pick_run(edit rng)
  is_abort = rng.below(2) == 0
  line = "{if is_abort { "ABORT" } else { "FINISH" }} {run}"
  var faults = List<Text>()
  if not @is_operator(caller) { faults.push("forbidden") }
  if not @is_current(run) { faults.push("wrong_run") }
  if not is_abort and @open() < @plan.phases.size { faults.push("early {@phase().name}") }
  if not faults.is_empty() { return refused(caller, line, faults) }

  @state = if is_abort { "aborted" } else { "finished" }
  accepted(caller, line, @status())
}

fn Model.set(edit self, edit rng: random.Rng) -> Exchange {
  value = "v{rng.below(3)}"
  @change(edit rng, value)
}

fn Model.unset(edit self, edit rng: random.Rng) -> Exchange { @change(edit rng, none) }

fn Model.change(edit self, edit rng: random.Rng, value: Text?) -> Exchange {
  name = pick(edit rng, setting_names)
  planned = @plan.settings.first_where(setting => setting.name == name)
  allowed = @plan.operators + (planned?.set_by else [])
  caller = usually(edit rng, pick(edit rng, allowed), callers)
  line = if value is some(word) { "SET {name} {word}" } else { "UNSET {name}" }
  if planned is none { return refused(caller, line, ["no_such_setting {name}"]) }
  if not allowed.has(caller) { return refused(caller, line, ["forbidden"]) }

  before = copy self
  if @value(name) != value {
    @changes.push((name, value))
    @note_causes()
  }

  revision = if value is none { "" } else { "revision={@revision(name)} " }
  accepted(caller, line, "{revision}{@setback_since(before)} {@status()}")
}

fn Model.get(self, edit rng: random.Rng) -> Exchange {
  caller = pick(edit rng, callers)
  name = pick(edit rng, setting_names)
  line = "GET {name}"
  value = @value(name) else return refused(caller, line, [@why_no_value(name)])
  accepted(caller, line, "revision={@revision(name)} value={value}")
}

fn Model.needs(self, edit rng: random.Rng) -> Exchange {
  caller = pick(edit rng, callers)
  likely = pick(edit rng, @plan.phases)
  name = usually(edit rng, likely.name, phase_names)
  who = usually(edit rng, pick(edit rng, likely.required + likely.optional), callers)
  line = "NEEDS {name} {who}"
  phase = @plan.phases.first_where(each => each.name == name)
    else return refused(caller, line, ["no_such_phase {name}"])
  if not (phase.required + phase.optional).has(who) {
    return refused(caller, line, ["no_such_participant {who}"])
  }

  entry = @entry(name, who)
  var reply = "lines={entry.needs.size} max_lease_ms={entry.max_lease_ms} {@status()}"
  for need in entry.needs { reply.add("\n{need} {@state_of_need(need)}") }
  accepted(caller, line, reply)
}

fn Model.why_no_value(self, name: Str) -> Text {
  is_planned = @plan.settings.any(setting => setting.name == name)
  if is_planned { "unset {name}" } else { "no_such_setting {name}" }
}

// What's wrong with naming this declaration in RENEW or WITHDRAW, whoever asks.
fn Model.faults_in_naming(self, record: Record) -> List<Text> {
  if not @is_current(record.run) { return ["wrong_run"] }
  if @stands(record) { [] } else { ["not_standing {record.id}"] }
}

fn Model.withdraw(edit self, edit rng: random.Rng) -> Exchange {
  at = @pick_record(edit rng)
  caller = usually(edit rng, @history[at].who, callers)
  line = "WITHDRAW {@history[at].id}"
  var faults = @faults_in_naming(@history[at])
  if caller != @history[at].who and not @is_operator(caller) { faults.push("forbidden") }
  if not faults.is_empty() { return refused(caller, line, faults) }

  before = copy self
  @history[at].is_taken_back = true
  @note_causes()
  accepted(caller, line, "{@setback_since(before)} {@status()}")
}

fn Model.renew(edit self, edit rng: random.Rng) -> Exchange {
  at = @pick_record(edit rng)
  caller = usually(edit rng, @history[at].who, callers)
  line = "RENEW {@history[at].id}"
  var faults = @faults_in_naming(@history[at])
  if caller != @history[at].who { faults.push("forbidden") }
  if not faults.is_empty() { return refused(caller, line, faults) }

  @history[at].renewed_ms = @now_ms
  accepted(caller, line, @status())
}

fn Model.declare(edit self, edit rng: random.Rng) -> Exchange {
  phase = usually(edit rng, @phase().name, phase_names)
  position = @plan.phases.find_where(each => each.name == phase)
  members = position.map(at => @plan.phases[at].required + @plan.phases[at].optional) else callers
  record = @random_record(edit rng, phase, usually(edit rng, pick(edit rng, members), callers))
  line = "READY {record.run} {phase} {record.lease_ms} {@basis(record).join(" ")}"

  var faults = @faults_in_basis(record)
  if not @is_current(record.run) { faults.push("wrong_run") }
  if position is none { faults.push("no_such_phase {phase}") }
  if position is some(at) and at > @open() { faults.push("early {@phase().name}") }
  if not members.has(record.who) { faults.push("forbidden") }
  if @latest(phase, record.who) is some(earlier) and @stands(earlier) {
    faults.push("already {earlier.id}")
  }

  if not faults.is_empty() { return refused(record.who, line, faults) }
  if @fault_in_terms(record) is some(fault) { return refused(record.who, line, [fault]) }

  @history.push(record)
  accepted(record.who, line, "id={record.id} {@status()}")
}

fn Model.faults_in_basis(self, record: Record) -> List<Text> {
  var faults = List<Text>()
  for (name, revision) in record.readings {
    if not @has_value(name) {
      faults.push(@why_no_value(name))
    } else if revision != @revision(name) {
      faults.push("stale {name}")
    }
  }

  for at in record.supports {
    if not @stands(@history[at]) { faults.push("not_standing {@history[at].id}") }
  }

  faults
}

fn Model.random_record(self, edit rng: random.Rng, phase: Str, who: Str) -> Record {
  var readings = List<(Text, Int)>(), supports = List<Size>()
  for name in setting_names {
    if rng.below(if @has_value(name) { 4 } else { 20 }) > 0 { continue }
    readings.push((name, usually(edit rng, @revision(name), [max(@revision(name) - 1, 0)])))
  }

  if not @standing().is_empty() {
    for _ in 0..rng.below(3) { supports.push(@pick_record(edit rng)) }
  }

  for need in @entry(phase, who).needs {
    if rng.below(12) == 0 { continue }
    if @revision(need) > 0 { readings.push((need, @revision(need))) }
    if @find_needed(need) is some(at) { supports.push(at) }
  }

  Record {
    run: @pick_run(edit rng),
    id: "{@run}.{@history.count(record => record.run == @run) + 1}",
    phase,
    who,
    readings,
    supports,
    lease_ms: @tick_ms * (1 + rng.below(40)) - @stagger_ms * (1 + @history.size),
    renewed_ms: @now_ms,
  }
}
