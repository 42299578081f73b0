// These tests break each rule in `State.rules` on purpose. The routes never do, so nothing else
// would notice if a rule were weakened or removed.

fn put_team(edit state: State, id: Str, member: Str) {
  state.teams.put(id, Private(id, Team { name: "Team", creator: member, members: [member] }))
}

// Returns whether the rules let `user_id` make this edit, starting from a State in which Ann is the
// one member of the team "red".
fn is_allowed(user_id: Str, make_edit: fn(edit State)) -> Bool {
  var before = State {}
  put_team(edit before, "red", "ann")
  var after = copy before, tx = saved_state.fake_tx(user_id, Moment.epoch())
  make_edit(edit after)
  saved_state.run_rules(before, after, edit tx)
  tx.broken_rule is none
}

test "only its members can change a team" {
  expect is_allowed("ann", state => state.teams.remove("red"))
  expect is_allowed("bo", state => put_team(edit state, "blue", "bo"))
  expect not is_allowed("bo", state => state.teams.remove("red"))
  expect not is_allowed("bo", state => put_team(edit state, "red", "bo"))
  expect not is_allowed("bo", state => put_team(edit state, "blue", "ann"))
}

test "a team's row belongs to that team" {
  team = Team { name: "Team", creator: "ann", members: ["ann"] }
  expect not is_allowed("ann", state => state.teams.put("red", Private("blue", team)))
}

test "a member has created at most 100 teams" {
  expect is_allowed("ann", state => for i in 1..100 { put_team(edit state, "{i}", "ann") })
  expect not is_allowed("ann", state => for i in 1..101 { put_team(edit state, "{i}", "ann") })
}
