// These tests break each rule on purpose. The mutations never do, so nothing else would notice if a
// rule were weakened or removed.
import ./varieties { fortuna }

fn sample_state() -> State {
  var sample = State {}
  sample.varieties.insert("fortuna", fortuna)
  sample
}

// Returns whether the rules let this person make this edit to the sample.
fn is_allowed(user_id: Str, role: Role, make_edit: fn(edit State)) -> Bool {
  before = sample_state()
  var after = copy before, tx = saved_state.fake_tx(user_id, Moment.epoch(), role.rank())
  make_edit(edit after)
  saved_state.run_rules(before, after, edit tx)
  tx.broken_rule is none
}

test "only a planner can set someone else's name" {
  expect is_allowed("ana", :grower, db => db.names.put("ana", "Ana"))
  expect not is_allowed("bea", :grower, db => db.names.put("ana", "Ana"))
  expect is_allowed("pia", :planner, db => db.names.put("ana", "Ana"))
}

test "only a planner changes a variety" {
  (role, id) = (each(Role.grower, Role.planner), each("fortuna", "new"))
  renamed = Variety { ..fortuna, name: "Rociera" }
  expect is_allowed("ana", role, db => db.varieties.put(id, renamed)) == (role is :planner)
}

test "only a planner changes the capacity" {
  role = each(Role.grower, Role.planner)
  expect is_allowed("ana", role, db => db.capacity.put(3000, 500)) == (role is :planner)
}
