// These tests break each rule on purpose. The mutations never do, so nothing else would notice if a
// rule were weakened or removed.

fn sample_state() -> State {
  var sample = State {}
  for id in ["one", "two"] { sample.households.insert(id, Household { name: "No. {id}" }) }
  sample
}

// Returns whether the rules let someone make this edit to the sample. Cora is the coordinator.
fn is_allowed(user_id: Str, make_edit: fn(edit State)) -> Bool {
  before = sample_state()
  role = if user_id == "cora" { Role.coordinator } else { Role.neighbor }
  var after = copy before, tx = saved_state.fake_tx(user_id, Moment.epoch(), role.rank())
  make_edit(edit after)
  saved_state.run_rules(before, after, edit tx)
  tx.broken_rule is none
}

test "only a coordinator can set someone else's name" {
  expect is_allowed(each("ann", "cora"), db => db.names.put("ann", "Ann"))
  expect not is_allowed("bo", db => db.names.put("ann", "Ann"))
}

test "only a coordinator can change the households" {
  (user, id) = (each("ann", "cora"), each("one", "three"))
  expect is_allowed(user, db => db.households.put(id, Household { name: "The Lodge" }))
    == (user == "cora")
}
