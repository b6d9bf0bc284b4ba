// These tests break each rule on purpose. The mutations never do, so nothing else would notice if a
// rule were weakened or removed.

// Ann and Al live at No. one, and Bo at No. two.
fn sample_state() -> State {
  var sample = State {}
  for id in ["one", "two"] { sample.households.insert(id, Household { name: "No. {id}" }) }
  for id in ["ann", "al"] { sample.homes.insert(id, "one") }
  sample.homes.insert("bo", "two")
  sample
}

// Returns whether the rules let someone make this edit to the sample. Cora is the coordinator.
fn is_allowed(user_id: Str, make_edit: fn(edit State)) -> Bool {
  before = sample_state()
  role = if user_id == "cora" { Role.coordinator } else { Role.neighbor }
  var after = copy before, tx = saved_state.fake_tx(user_id, Moment.epoch(), role.rank())
  make_edit(edit after)
  saved_state.run_rules(before, after, edit tx)
  tx.broken_rule is none
}

test "only a coordinator can set someone else's name" {
  expect is_allowed(each("ann", "cora"), db => db.names.put("ann", "Ann"))
  expect not is_allowed("bo", db => db.names.put("ann", "Ann"))
}

test "only a coordinator can change the households" {
  (user, id) = (each("ann", "cora"), each("one", "three"))
  expect is_allowed(user, db => db.households.put(id, Household { name: "The Lodge" }))
    == (user == "cora")
}

test "only a coordinator can move someone, and only into a household that exists" {
  expect is_allowed("cora", db => db.homes.put("ann", "two"))
  expect not is_allowed("ann", db => db.homes.put("ann", "two"))
  expect not is_allowed("ann", db => db.homes.remove("al"))
  expect not is_allowed("cora", db => db.homes.put("ann", "nowhere"))
}

test "a household that has people isn't removed" {
  expect not is_allowed("cora", db => db.households.remove("two"))
}

test "only a coordinator can change the street's details" {
  (user, street) = (each("ann", "cora"), Street { name: "Alder Row", venue: "Club", zone: "UTC" })
  expect is_allowed(user, db => { db.street = street }) == (user == "cora")
}
