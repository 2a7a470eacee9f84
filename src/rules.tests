// These tests break each rule on purpose. The mutations never do, so nothing else would notice if
// a rule were weakened or removed.

// Makes one change as Ann in this role, and returns the name of the rule that stops it.
fn broken_by(role: Role, before: State, change: fn(edit State)) -> Text? {
  var after = copy before, tx = saved_state.fake_tx("ann", Moment.epoch(), role.rank())
  change(edit after)
  saved_state.run_rules(before, after, edit tx)
  tx.broken_rule.map(rule => "{rule.text()}")
}

test "only a manager sets someone else's name" {
  expect broken_by(:foreman, State {}, db => db.names.put("ann", "Ann")) is none
  expect broken_by(:manager, State {}, db => db.names.put("bo", "Bo")) is none
  expect broken_by(:crew_chief, State {}, db => db.names.put("bo", "Bo"))
    == "only a manager sets someone else's name"
}

test "only a manager sets up the job" {
  expect broken_by(:manager, State {}, db => db.firms.put("apex", "Apex")) is none
  expect broken_by(each(:foreman, :crew_chief), State {}, db => db.firms.put("apex", "Apex"))
    == "only a manager sets up the job"
}
