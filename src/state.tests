import ./helpers/planting { fortuna, planned, w }

// These tests break each rule on purpose. The mutations never do, so nothing else would notice if a
// rule were weakened or removed.

const north = Block { ..planned("North", "fortuna", 5), is_planted: true }

const east = Block { ..planned("East", "fortuna", 10), latest: w(12) }

const anas_part = Part {
  id: "part",
  moves: [Move { block_id: "east", block: east, to: w(12) }],
  answer: none,
}

// Ana has a planted block, and one that she's been asked to move. Bea has none, and nobody grows
// Rociera.
fn sample_state() -> State {
  var sample = State {}
  sample.names.insert("ana", "Finca Ana")
  sample.names.insert("bea", "Finca Bea")
  sample.varieties.insert("fortuna", fortuna)
  sample.varieties.insert("rociera", Variety { ..fortuna, name: "Rociera" })
  sample.blocks.insert("north", Private("ana", north))
  sample.blocks.insert("east", Private("ana", east))
  sample.proposal = Proposal { id: "first", unpicked: 0 }
  sample.parts.insert("ana", Private("ana", anas_part))
  sample
}

// Returns whether the rules let this person make this edit to the sample.
fn is_allowed(user_id: Str, role: Role, make_edit: fn(edit State)) -> Bool {
  before = sample_state()
  var after = copy before, tx = saved_state.fake_tx(user_id, Moment.epoch(), role.rank())
  make_edit(edit after)
  saved_state.run_rules(before, after, edit tx)
  tx.broken_rule is none
}

test "only a planner can set someone else's name" {
  expect is_allowed("ana", :grower, db => db.names.put("ana", "Ana"))
  expect not is_allowed("bea", :grower, db => db.names.put("ana", "Ana"))
  expect is_allowed("pia", :planner, db => db.names.put("ana", "Ana"))
}

test "no account is given a name that another has" {
  role = each(Role.planner, Role.admin)
  expect not is_allowed("bea", role, db => db.names.put("bea", " finca ANA"))
  expect not is_allowed("pia", role, db => db.names.put("cruz", "Finca Ana"))
  expect not is_allowed("pia", role, db => {
    for id in ["cruz", "dora"] { db.names.put(id, "Sol") }
  })

  expect is_allowed("bea", role, db => db.names.put("bea", "FINCA BEA"))
  expect not is_allowed("pia", role, db => db.names.put("pia", "Finca Ana"))
}

test "only a new account's own change can add a second Admin" {
  (user_id, id) = (each("pia", "bea"), each("pia", "bea"))
  var before = sample_state(), tx = saved_state.fake_tx(user_id, Moment.epoch(), Role.admin.rank())
  before.names.put("ana", "Admin")
  var after = copy before
  after.names.put(id, "Admin")
  saved_state.run_rules(before, after, edit tx)
  expect (tx.broken_rule is none) == (user_id == "pia" and id == "pia")
}

// Returns the id of a new account, which only this change has.
fn add_account(
  edit tx: saved_state.Tx,
  is_disabled: Bool,
  name: Str = "cruz",
  role: Role = :grower,
) -> Text {
  id = copy members.add_account(edit tx, "{name}@example.com", members.no_password(), database).id
  members.set_role(edit tx, id, role.rank(), members.allowed_by_app(), database)
  if is_disabled {
    members.disable(edit tx, id, members.allowed_by_app(), database)
  }

  id
}

test "only a planner takes a farm out of the plan" {
  role = each(Role.grower, Role.planner)
  var after = sample_state(), tx = saved_state.fake_tx("bea", Moment.epoch(), role.rank())
  after.departed.put(add_account(edit tx, true), Moment.epoch())
  saved_state.run_rules(sample_state(), after, edit tx)
  expect (tx.broken_rule is none) == (role is :planner)
}

test "a farm is only out of the plan while its account is disabled" {
  (is_disabled, was_out) = (each(true, false), each(true, false))
  var after = sample_state(), tx = saved_state.fake_tx("pia", Moment.epoch(), Role.admin.rank())
  after.departed.put(add_account(edit tx, is_disabled), Moment.epoch())
  saved_state.run_rules(if was_out { copy after } else { sample_state() }, after, edit tx)
  expect (tx.broken_rule is none) == is_disabled
  expect not is_allowed("pia", :admin, db => db.departed.put("nobody", Moment.epoch()))
}

test "an invitation is disabled unless its sender or restorer could send it" {
  (role, invited_role) = (each(Role.grower, :planner, :admin), each(Role.grower, :planner, :admin))
  (is_locked_out, is_stopped) = (each(false, true), each(false, true))
  var after = sample_state(), tx = saved_state.fake_tx("pia", Moment.epoch(), Role.admin.rank())
  backer_id = add_account(edit tx, is_locked_out, name: "eva", role: role)
  id = add_account(edit tx, is_stopped, role: invited_role)
  after.invitations.put(
    id,
    each(
      Backers { sender_id: backer_id, restorer_id: none },
      Backers { sender_id: "nobody", restorer_id: backer_id },
    ),
  )

  saved_state.run_rules(copy after, after, edit tx)
  has_rank = role is :admin or (role is :planner and invited_role is :grower)
  expect (tx.broken_rule is none) == (is_stopped or (has_rank and not is_locked_out))
}

test "only a planner changes a variety" {
  (role, id) = (each(Role.grower, Role.planner), each("fortuna", "new"))
  renamed = Variety { ..fortuna, name: "Calinda" }
  expect is_allowed("ana", role, db => db.varieties.put(id, renamed)) == (role is :planner)
}

test "only a planner changes the capacity" {
  role = each(Role.grower, Role.planner)
  expect is_allowed("ana", role, db => db.capacity.put(3000, 500)) == (role is :planner)
}

test "growers change only their own blocks" {
  (user_id, role) = each(("ana", Role.grower), ("bea", :grower), ("pia", :admin))
  (id, renamed) = (each("north", "new"), Block { ..north, name: "Norte" })
  is_ana = user_id == "ana"
  expect is_allowed(user_id, role, db => db.blocks.put(id, Private("ana", renamed))) == is_ana
  expect is_allowed(user_id, role, db => db.blocks.remove("north")) == is_ana
  expect not is_allowed(user_id, role, db => db.blocks.put("north", Private("bea", north)))
}

test "a planted block keeps its week and its variety" {
  moved = each(planned("North", "fortuna", 6), planned("North", "rociera", 5))
  changed = Block { ..moved, is_planted: each(true, false) }
  expect not is_allowed("ana", :grower, db => db.blocks.put("north", Private("ana", changed)))
}

test "every block has a variety" {
  south = planned("South", "gone", 9)
  expect not is_allowed("ana", :grower, db => db.blocks.put("south", Private("ana", south)))
  expect not is_allowed("pia", :planner, db => db.varieties.remove("fortuna"))
  expect is_allowed("pia", :planner, db => db.varieties.remove("rociera"))
}

test "every block's grower has a name" {
  expect not is_allowed("cruz", :grower, db => db.blocks.put("south", Private("cruz", north)))
  expect is_allowed("bea", :grower, db => db.blocks.put("south", Private("bea", north)))
  expect not is_allowed("pia", :planner, db => db.names.remove("ana"))
  expect is_allowed("pia", :planner, db => db.names.remove("bea"))
}

test "only a planner sends or closes a proposal" {
  role = each(Role.grower, Role.planner)
  (is_planner, other) = (role is :planner, Private("ana", Part { ..anas_part, id: "other" }))
  expect is_allowed("ana", role, db => db.proposal = none) == is_planner
  expect is_allowed("ana", role, db => db.parts.remove("ana")) == is_planner
  expect is_allowed("ana", role, db => db.parts.put("ana", other)) == is_planner
  expect is_allowed("bea", role, db => db.parts.put("bea", Private("bea", anas_part))) == is_planner
}

test "every proposal that's sent is counted, for good" {
  count = each(-1, 0, 1)
  proposal = each(none, sample_state().proposal, Proposal { id: "second", unpicked: 0 })
  least = if proposal?.id == "second" { 1 } else { 0 }
  expect (count >= least) == is_allowed("pia", :planner, db => {
    db.proposal = proposal
    db.proposals_sent = count
  })
}

fn answer(edit db: State, given: Answer?) {
  db.parts.put("ana", Private("ana", Part { ..anas_part, answer: given }))
}

test "a part only changes when its own grower first answers it" {
  (user_id, role) = each(("ana", Role.grower), ("bea", :grower), ("pia", :admin))
  expect is_allowed(user_id, role, db => answer(edit db, :declined)) == (user_id == "ana")
  for changed in [
    Part { ..anas_part, moves: [] },
    Part { ..anas_part, id: "new", answer: :declined },
  ] {
    expect not is_allowed(user_id, role, db => db.parts.put("ana", Private("ana", changed)))
  }

  var declined = sample_state(), tx = saved_state.fake_tx(user_id, Moment.epoch(), role.rank())
  answer(edit declined, :declined)
  saved_state.run_rules(declined, sample_state(), edit tx)
  expect tx.broken_rule is not none
}

// Returns whether the rules let this person make this edit, once Ana's part has that answer and
// East is in week 12.
fn is_allowed_after(given: Answer?, user_id: Str, make_edit: fn(edit State)) -> Bool {
  var before = sample_state(), tx = saved_state.fake_tx(user_id, Moment.epoch(), Role.admin.rank())
  answer(edit before, given)
  before.blocks.put("east", Private("ana", Block { ..east, week: w(12) }))
  var after = copy before
  make_edit(edit after)
  saved_state.run_rules(before, after, edit tx)
  tx.broken_rule is none
}

test "only its own grower takes a part back, once it's accepted, and it then stays taken back" {
  (user_id, given) = (each("ana", "pia"), each(some(Answer.accepted), :declined, none))
  expect is_allowed_after(given, user_id, db => answer(edit db, :taken_back))
    == (user_id == "ana" and given == :accepted)
  expect not is_allowed_after(:taken_back, user_id, db => answer(edit db, given))
  expect not is_allowed_after(:accepted, user_id, db => answer(edit db, :declined))
}

test "taking a part back only returns its blocks to their weeks" {
  (id, block) = each(
    ("east", some(east)),
    ("east", Block { ..east, week: w(11) }),
    ("east", Block { ..east, name: "Este" }),
    ("east", none),
    ("north", Block { ..north, name: "Norte" }),
    ("new", east),
  )

  expect (id == "east" and block == east) == is_allowed_after(:accepted, "ana", db => {
    answer(edit db, :taken_back)
    if block is some(it) { db.blocks.put(id, Private("ana", it)) } else { db.blocks.remove(id) }
  })
}

test "accepting a part makes all of its moves, as they were shown" {
  week = each(10, 11, 12)
  expect (week == 12) == is_allowed("ana", :grower, db => {
    answer(edit db, :accepted)
    db.blocks.put("east", Private("ana", Block { ..east, week: w(week) }))
  })
}
