// No command can break the rules for saves, so these tests edit the tables themselves.

// Run 3 is the latest, and the energy is at revision 2.
fn may_save(make_edit: fn(edit State)) -> Bool {
  var before = State { last_run: 3 }
  before.settings.put("energy", Setting { value: "5J", revision: 2 })
  var after = copy before, tx = saved_state.fake_tx("", Moment.epoch())
  make_edit(edit after)
  saved_state.run_rules(before, after, edit tx)
  tx.broken_rule is none
}

test "a save can't take the number of the run back" {
  (run, is_saved) = each((0, false), (2, false), (3, true), (4, true))
  expect may_save(state => state.last_run = run) == is_saved
}

test "a save can't give a setting a new value without a higher revision, or remove it" {
  (revision, is_saved) = each((1, false), (2, false), (3, true))
  expect may_save(state => state.settings.put("energy", Setting { value: "7J", revision }))
    == is_saved
  expect not may_save(state => { _ = state.settings.remove("energy") })
}

test "a save can't clear a setting without a higher revision" {
  (revision, is_saved) = each((0, false), (2, false), (3, true))
  expect may_save(state => state.settings.put("energy", Setting { value: none, revision }))
    == is_saved
}

test "a setting's first revision is at least 1" {
  (revision, is_saved) = each((0, false), (1, true))
  expect may_save(state => state.settings.put("target", Setting { value: "foil", revision }))
    == is_saved
}
