// What is kept on disk, and the rules that every save has to follow.
import error
import server/mailbox
import server/rules
import server/saved_state
import server/store
import ./barrier { Barrier }
import ./values { Name, Setting }

// Only the settings and the number of the latest run are saved, so a restart ends the run.
pub type State { last_run: Int = 0, settings: store.Table<Name, Setting> = store.Table() }

pub State is store.Tables

pub const database = saved_state.Database<State>.new()

pub State is saved_state.Stored {
  // This runs after every change, and nothing is saved if a rule is broken.
  fn rules(before: State, after: State, edit tx: saved_state.Tx) {
    tx.guard_rule("the number of the run never goes back", after.last_run >= before.last_run)

    revisions_rise = after.settings.all_changes(before.settings, (_, was, now) => {
      now is some(setting) and setting.revision > (was?.revision else 0)
    })

    tx.guard_rule("a setting is never removed, and each change raises its revision", revisions_rise)
  }
}

// Returns the barrier that the server starts with.
pub fn restore() -> Barrier {
  state = database.state()
  Barrier(state.last_run, state.settings.all().to_map())
}

fn State.keep(edit self, barrier: Barrier) {
  // The tables that are saved get the barrier's run and all of its settings.
  claim @last_run == barrier.run
  claim every name, setting in barrier.settings { @settings.row(name) == setting }

  @last_run = barrier.run
  for name, setting in barrier.settings {
    if @settings.get(name) != setting { @settings.put(name, setting) }
  }
}

// The reply is why the save failed, if it did.
pub locked port Saves = mailbox.Mailbox<Frozen<Barrier>, error.Error?>

// Returns once the barrier's run and settings are on disk.
pub fn save(barrier: Barrier) {
  claim if succeeds {
    any mailbox.call<Frozen<Barrier>, error.Error?>(_, sent, _) returned failure {
      identical(sent.value, barrier) and failure is none
    }
  }

  if mailbox.call(Saves, Frozen.of(barrier)) is some(cause) { fail cause }
}

// Makes each save and maintains the store, until it's canceled. A disk that hangs in a read or a
// write blocks the caller's whole core.
pub fn serve_saves() {
  database.upkeep().run(() => mailbox.serve(Saves, barrier => write(barrier)))
}

fn write(barrier: Barrier) -> error.Error? {
  claim if result is none { saved_state.Database.change returned _ }
  claim before State.keep(_, kept) { identical(kept, barrier) }

  database.change(rules.no_caller(), (state, _) => state.keep(barrier)) catch cause { return cause }
  none
}
