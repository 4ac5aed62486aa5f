// The state that all connections share, and the rules that every save has to follow.
import server/saved_state
import server/store
import ./terms { Name, Setting, Value }

pub type State { settings: store.Table<Name, Setting> = store.Table() }

pub State is store.Tables

pub const database = saved_state.Database<State>.new()

pub State is saved_state.Stored {
  // This runs after every change, and nothing is saved if a rule is broken.
  fn rules(before: State, after: State, edit tx: saved_state.Tx) {
    revisions_rise = after.settings.all_changes(before.settings, (_, was, now) => {
      now is some(setting) and setting.revision > (was?.revision else 0)
    })

    tx.guard_rule("a setting is never removed, and each change raises its revision", revisions_rise)
  }
}

pub fn State.setting(self, name: Name) -> Setting? { @settings.get(name) }

// Returns the setting's revision.
pub fn State.set(edit self, name: Name, value: Value) -> Int {
  current = @settings.get(name)
  if current is some(setting) and setting.value == value { return setting.revision }
  revision = (current?.revision else 0) + 1
  @settings.put(name, Setting { value, revision })
  revision
}
