// The barrier and its rules. Nothing here waits or reads a clock, and other modules can change a
// Barrier only through these methods.
part barrier_specs

import ./declarations { Basis, Declaration, Id, Lease, Loss, Seat, Withdrawal }
import ./plan { Need, Phase, Plan, has_need, Terms }
import ./refusal { Refusal }
import ./values { Name, Setting, Value }

// `idle` means that no run has begun since the server started.
pub type Stage = idle | running | aborted | finished

pub type Barrier {
  pub readonly run: Int,  // the number of the latest run, which may have ended
  pub readonly stage: Stage = :idle,
  pub readonly settings: Map<Name, Setting>,
  pub readonly standing: List<Declaration> = [],  // oldest first
  pub readonly issued: Int = 0,  // the number of declarations made in this run
  pub readonly withdrawals: Map<Seat, Withdrawal> = Map(),  // each seat's latest in this run
  pub readonly now: MonotonicTime = MonotonicTime.distant_past(),
}
  // **One run.** Only declarations that were made in the run that's under way are standing.
  claim @stage is :running or @standing.is_empty()
  claim every declaration in @standing {
    declaration.id.run == @run and declaration.id.serial <= @issued
  }

  // **One to a seat.** Nobody has two declarations standing for one phase.
  claim every later in 0..@standing.size {
    every earlier in 0..later { @standing[earlier].seat != @standing[later].seat }
  }

  // **Current.** No standing declaration has expired, or names an old revision of a setting.
  claim @now < MonotonicTime.distant_future()
  claim every method except [advance_to] { @now == old @now }
  claim every declaration in @standing { @now < declaration.expires }
  claim every declaration in @standing {
    every reading in declaration.basis.readings {
      @settings.get(reading.name)?.revision == reading.revision
    }
  }

  // **Set.** No standing declaration names a setting that has no value.
  claim every declaration in @standing {
    every reading in declaration.basis.readings { @settings.get(reading.name)?.value is not none }
  }

  // **Supported.** Its supports are older declarations that are standing too, so the same is true
  // of everything that it relies on through them.
  claim declarations.is_oldest_first(@standing)
  claim every declaration in @standing {
    every id in declaration.basis.supports {
      id.serial < declaration.id.serial and is_standing(@standing, id)
    }
  }

  // **Terms.** Declarations that meet their terms go on meeting them. `declare` checks a new one's.
  claim every method except [declare] {
    every plan: Plan {
      if all_meet_terms(old @standing, plan) { all_meet_terms(@standing, plan) }
    }
  }

  // **Final.** A declaration that's gone never comes back, and nor does a run that has ended.
  claim every method {
    every declaration in @standing {
      is_standing(old @standing, declaration.id)
        or @run > old @run
        or declaration.id.serial > old @issued
    }
  }
  claim every method {
    @run > old @run
      or (@run == old @run
        and @issued >= old @issued
        and (@stage is not :running or old @stage is :running))
  }

  // **Counted.** Every change to who is ready shows in the run, the stage or one of two counts.
  claim every method { comes_after(self, old self) }
  claim every method except [start, declare] { @issued == old @issued }

  // **No side doors.** Settings and runs change only in the methods that check who may change them.
  claim every method except [set] { identical(@settings, old @settings) }
  claim every method except [start, abort, finish] { @run == old @run and @stage == old @stage }

  // **Causes.** Only a loss or a new run changes the record of why declarations were withdrawn.
  claim every method except [start, set, retract, advance_to, withdraw] {
    identical(@withdrawals, old @withdrawals)
  }

  // **Revisions.** A setting can't change without getting a higher revision.
  claim every method {
    every name, was in old @settings {
      @settings.get(name) is some(setting) and (setting == was or setting.revision > was.revision)
    }
  }

// The first `open` phases are open, and `holding` is who isn't ready for the one after them.
pub data Progress { open: Size, holding: List<Name> }

pub fn Barrier.new(last_run: Int, take settings: Map<Name, Setting>) -> Barrier {
  Barrier { run: last_run, settings }
}

// This is worked out from the declarations each time, so the group steps back to the first phase
// that has lost someone.
pub fn Barrier.progress(self, plan: Plan) -> Progress {
  claim result.open <= plan.phases.size
  claim every at in 0..result.open { all_are_ready(@standing, plan.phases[at]) }
  claim result.holding.is_empty() == (result.open == plan.phases.size)
  claim if plan.phases.get(result.open) is some(held) {
    every name: Name {
      result.holding.has(name)
        == (held.required.has(name) and not is_ready(@standing, held.name, name))
    }
  }

  claim result.open == open_count(@standing, plan)
  claim if plan.phases.get(result.open) is some(held) { result.holding == holders(@standing, held) }

  ready = Set.of(@standing.map(declaration => declaration.seat))
  for position, phase in plan.phases {
    holding =
      phase.required.filter(participant => not ready.has(Seat { phase: phase.name, participant }))
    if not holding.is_empty() { return Progress { open: position, holding } }
  }

  Progress { open: plan.phases.size, holding: [] }
}

// ## Runs

pub fn Barrier.start(edit self, plan: Plan, caller: Name) {
  claim succeeds == (plan.operators.has(caller) and old @stage is not :running)
  claim if succeeds { is_under_way(self, old @run + 1) and @standing.is_empty() }
  claim if succeeds { @issued == 0 and @withdrawals.is_empty() } else { identical(self, old self) }

  // Whatever happened in the last run, the next one never begins with a phase open.
  claim if succeeds { @progress(plan).open == 0 }

  if not plan.operators.has(caller) { fail Refusal.forbidden }
  if @stage is :running { fail Refusal.running(@run) }
  @run += 1
  @stage = :running
  @issued = 0
  @withdrawals.clear()
}

pub fn Barrier.abort(edit self, plan: Plan, caller: Name, run: Int) {
  claim succeeds == (plan.operators.has(caller) and is_under_way(old self, run))
  claim if succeeds { @stage is :aborted }

  if not plan.operators.has(caller) { fail Refusal.forbidden }
  @check_run(run)
  @stage = :aborted
  @standing.clear()
}

pub fn Barrier.finish(edit self, plan: Plan, caller: Name, run: Int) {
  spec is_all_open = every phase in plan.phases { all_are_ready(old @standing, phase) }
  claim succeeds == (plan.operators.has(caller) and is_under_way(old self, run) and is_all_open)
  claim if succeeds { @stage is :finished }

  if not plan.operators.has(caller) { fail Refusal.forbidden }
  @check_run(run)
  if plan.phases.get(@progress(plan).open) is some(held) { fail Refusal.early(held.name) }
  @stage = :finished
  @standing.clear()
}

// A request names its run, so that one that arrives late can't act on the next.
fn Barrier.check_run(self, run: Int) {
  if @stage is not :running or run != @run { fail Refusal.wrong_run }
}

// ## Settings

pub data CurrentValue { value: Str, revision: Int }

// Returns none if the setting has never been set, or has been cleared.
pub fn Barrier.current_value(self, name: Name) -> CurrentValue? {
  setting = try @settings.get(name)
  value = try setting.value
  CurrentValue { value, revision: setting.revision }
}

// Like `current_value`, for a request that's refused if there's none.
pub fn Barrier.read_setting(self, plan: Plan, name: Name) -> CurrentValue {
  if not plan.has_setting(name) { fail Refusal.no_such_setting(name) }
  @current_value(name) else fail Refusal.unset(name)
}

// Gives a setting this value, or clears it, and returns what was withdrawn. Leaving it as it was
// isn't a change.
pub fn Barrier.set(edit self, plan: Plan, caller: Name, name: Name, value: Value?) -> Set<Id> {
  claim succeeds == any planned in plan.settings {
    planned.name == name and (plan.operators.has(caller) or planned.set_by.has(caller))
  }

  claim if succeeds { @settings.get(name)?.value == value }
  claim every other: Name {
    other == name or @settings.get(other) == (old @settings).get(other)
  }

  spec is_change = (old @settings).get(name)?.value != value
  claim if succeeds and is_change { withdrew_exactly(old @standing, @standing, :setting(name)) }
  claim if succeeds and is_change { recorded_the_causes(old self, self, :setting(name)) }
  claim if succeeds { lists_the_withdrawn(result, old @standing, @standing) }
  claim if fails or not is_change { identical(self, old self) }

  if not plan.has_setting(name) { fail Refusal.no_such_setting(name) }
  if not plan.may_set(caller, name) { fail Refusal.forbidden }
  if @settings.get(name)?.value == value { return Set() }

  withdrawn = @withdraw(:setting(name))
  revision = (@settings.get(name)?.revision else 0) + 1
  @settings[name] = Setting { value, revision }
  withdrawn
}

// ## Declarations

pub fn Barrier.declare(
  edit self,
  plan: Plan,
  run: Int,
  seat: Seat,
  lease: Lease,
  basis: Basis,
) -> Id {
  claim succeeds
    == (is_under_way(old self, run)
      and can_take_seat(old self, plan, seat)
      and is_current(old self, plan, basis)
      and meets_terms(old @standing, plan, seat, lease, basis))
  claim if succeeds {
    @standing
      == old @standing
        + [Declaration { id: result, seat, basis: Frozen.of(basis), lease, expires: @now + lease }]
  }

  claim if succeeds { @issued == old @issued + 1 } else { identical(self, old self) }
  claim if all_meet_terms(old @standing, plan) { all_meet_terms(@standing, plan) }

  @check_run(run)
  @check_seat(plan, seat)
  @check_basis(plan, basis)
  @check_terms(plan, seat, lease, basis)

  @issued += 1
  id = Id { run, serial: @issued }
  @standing.push(Declaration { id, seat, basis: Frozen.of(basis), lease, expires: @now + lease })
  id
}

pub fn Barrier.declaration_in(self, seat: Seat) -> read Declaration? {
  @standing.first_where(declaration => declaration.seat == seat)
}

fn Barrier.check_seat(self, plan: Plan, seat: Seat) {
  claim succeeds == can_take_seat(self, plan, seat)

  position = plan.find_phase(seat.phase) else fail Refusal.no_such_phase(seat.phase)
  if not plan.phases[position].includes(seat.participant) { fail Refusal.forbidden }
  if @declaration_in(seat) is some(earlier) { fail Refusal.already(earlier.id) }

  open = @progress(plan).open
  if position > open { fail Refusal.early(plan.phases[open].name) }
}

// The basis may have been lost while the participant was getting ready.
fn Barrier.check_basis(self, plan: Plan, basis: Basis) {
  claim succeeds == is_current(self, plan, basis)

  for reading in basis.readings {
    current = @read_setting(plan, reading.name)
    if current.revision != reading.revision { fail Refusal.stale(reading.name) }
  }

  ids = Set.of(@standing.map(declaration => declaration.id))
  for id in basis.supports {
    if not ids.has(id) { fail Refusal.not_standing(id) }
  }
}

// The basis has to name each need itself. One that's only relied on through a support may never
// have been seen.
fn Barrier.check_terms(self, plan: Plan, seat: Seat, lease: Lease, basis: Basis) {
  claim succeeds == meets_terms(@standing, plan, seat, lease, basis)

  terms = plan.terms_of(seat)
  missing = terms.needs.filter(need => not @is_named(need, basis))
  if not missing.is_empty() { fail Refusal.missing(missing) }
  if lease > terms.max_lease { fail Refusal.lease_too_long(terms.max_lease) }
}

fn Barrier.is_named(self, need: Need, basis: Basis) -> Bool {
  claim result == names_need(@standing, basis, need)

  match need {
    :setting(name) => basis.readings.any(reading => reading.name == name)
    :declaration(seat) => @declaration_in(seat) is some(seated) and basis.supports.has(seated.id)
  }
}

fn Barrier.position_of(self, id: Id) -> Size {
  @standing.find_where(declaration => declaration.id == id) else fail Refusal.not_standing(id)
}

// Starts the declaration's lease again.
pub fn Barrier.renew(edit self, caller: Name, id: Id) {
  claim succeeds == is_owner(old @standing, id, caller)
  claim @standing.size == (old @standing).size
  claim every at, was in old @standing {
    @standing[at]
      == if succeeds and was.id == id {
        Declaration { ..was, expires: @now + was.lease }
      } else {
        was
      }
  }

  @check_run(id.run)
  position = @position_of(id)
  if @standing[position].seat.participant != caller { fail Refusal.forbidden }
  @standing[position].expires = @now + @standing[position].lease
}

// Takes a declaration back, and returns all that was withdrawn. An operator may take back anyone's.
pub fn Barrier.retract(edit self, plan: Plan, caller: Name, id: Id) -> Set<Id> {
  claim succeeds
    == (is_owner(old @standing, id, caller)
      or (plan.operators.has(caller) and is_standing(old @standing, id)))
  claim if succeeds { withdrew_exactly(old @standing, @standing, :retraction(id)) }
  claim if succeeds { recorded_the_causes(old self, self, :retraction(id)) }
  claim if succeeds { lists_the_withdrawn(result, old @standing, @standing) }
  claim if fails { identical(self, old self) }

  @check_run(id.run)
  is_own = @standing[@position_of(id)].seat.participant == caller
  if not is_own and not plan.operators.has(caller) { fail Refusal.forbidden }
  @withdraw(:retraction(id))
}

fn Barrier.withdraw(edit self, loss: Loss) -> Set<Id> {
  claim withdrew_exactly(old @standing, @standing, loss)
  claim recorded_the_causes(old self, self, loss)
  claim lists_the_withdrawn(result, old @standing, @standing)
  claim every declaration in @standing { not declarations.relies_directly(declaration, loss) }

  ids = declarations.fallen(@standing, loss)
  causes = declarations.explain(@standing, loss, ids)
  for done, declaration in @standing {
    invariant every at in 0..done {
      if causes.get(@standing[at].id) is some(cause) {
        @withdrawals.get(@standing[at].seat) == Withdrawal { id: @standing[at].id, cause }
      }
    }

    invariant every seat: Seat {
      @withdrawals.get(seat) == (old @withdrawals).get(seat)
        or any at in 0..done { @standing[at].seat == seat and causes.has(@standing[at].id) }
    }

    if causes.get(declaration.id) is some(cause) {
      @withdrawals[declaration.seat] = Withdrawal { id: declaration.id, cause }
    }
  }

  @standing.retain(declaration => not ids.has(declaration.id))
  ids
}

// ## Time

// None if nothing is standing.
pub fn Barrier.next_expiry(self) -> MonotonicTime? {
  claim every declaration in @standing { result is some(first) and first <= declaration.expires }
  claim if result is some(first) {
    any declaration in @standing { declaration.expires == first }
  }

  @standing.map(declaration => declaration.expires).min()
}

// Withdraws what has expired by `now`, and whatever relied on it.
pub fn Barrier.advance_to(edit self, now: MonotonicTime) {
  require now < MonotonicTime.distant_future()  // or no lease could end after it
  claim @now == now
  claim withdrew_exactly(old @standing, @standing, :expiry(now))
  claim recorded_the_causes(old self, self, :expiry(now))

  // This runs before every change, so it reads the supports only if something has expired.
  if @standing.any(declaration => declaration.expires <= now) { _ = @withdraw(:expiry(now)) }
  @now = now
}
