// These tests break each rule in `State.rules` on purpose. The routes never do, so nothing else
// would notice if a rule were weakened or removed.
import ./rank_sum { Sample, Samples }
import ./scoring { Metric, Thresholds }

const metric = Metric {
  name: "m",
  weight: 1,
  bad_direction: :increase,
  tolerance: 0.0,
  critical: true,
}

const upload = Upload { metric, samples: Samples { baseline: [1.0], canary: [1.0] } }

fn new_analysis() -> Analysis { Analysis("v1", Moment.epoch(), Thresholds {}, 1) }

fn add_analysis(edit state: State, id: Str) {
  state.analyses.put(("red", id), Private("red", new_analysis()))
  state.uploads.put(("red", id, 0), Private("red", upload))
}

fn finish(edit state: State, id: Str, canary: Sample) {
  var analysis = new_analysis()
  analysis.record(scoring.compare(metric, Samples { baseline: [1.0], canary: [canary] }))
  state.analyses.put(("red", id), Private("red", analysis))
  state.uploads.remove(("red", id, 0))
}

fn remove_analysis(edit state: State, id: Str) {
  state.analyses.remove(("red", id))
  state.uploads.remove(("red", id, 0))
}

fn put_team(edit state: State, id: Str, member: Str) {
  state.teams.put(id, Private(id, Team { name: "Team", creator: member, members: [member] }))
}

// Returns whether the rules let `user_id` make this edit, starting from a State in which Ann is the
// one member of the team "red", which has the pending analysis "first" and the finished one "done".
fn is_allowed(user_id: Str, make_edit: fn(edit State)) -> Bool {
  var before = State {}
  put_team(edit before, "red", "ann")
  for id in ["first", "done"] { add_analysis(edit before, id) }
  finish(edit before, "done", 1.0)
  var after = copy before, tx = saved_state.fake_tx(user_id, Moment.epoch())
  make_edit(edit after)
  saved_state.run_rules(before, after, edit tx)
  tx.broken_rule is none
}

fn delete_red(edit state: State) {
  state.teams.remove("red")
  for id in ["first", "done"] { remove_analysis(edit state, id) }
}

test "only its members can change a team" {
  expect is_allowed("ann", state => put_team(edit state, "red", "bo"))
  expect is_allowed("bo", state => put_team(edit state, "blue", "bo"))
  expect not is_allowed("bo", delete_red)
  expect not is_allowed("bo", state => put_team(edit state, "red", "bo"))
  expect not is_allowed("bo", state => put_team(edit state, "blue", "ann"))
}

test "only its team can change an analysis" {
  expect is_allowed("ann", state => add_analysis(edit state, "second"))
  expect is_allowed("ann", state => remove_analysis(edit state, "first"))
  outsider = each("bo", "")
  expect not is_allowed(outsider, state => add_analysis(edit state, "second"))
  expect not is_allowed(outsider, state => remove_analysis(edit state, "first"))
  expect not is_allowed(outsider, state => state.uploads.remove(("red", "first", 0)))
}

test "an analysis is edited only by scoring it, and never after its verdict" {
  expect is_allowed(scorer, state => finish(edit state, "first", 2.0))
  expect not is_allowed("ann", state => finish(edit state, "first", 2.0))
  expect not is_allowed(each(scorer, "ann"), state => finish(edit state, "done", 2.0))
}

test "what's deleted leaves no rows behind" {
  expect is_allowed("ann", delete_red)
  expect not is_allowed("ann", state => state.teams.remove("red"))
  expect not is_allowed("ann", state => state.analyses.remove(("red", "first")))
}

test "a team has at most 10,000 analyses" {
  expect is_allowed("ann", state => for i in 2..10_000 { add_analysis(edit state, "{i}") })
  expect not is_allowed("ann", state => for i in 2..10_001 { add_analysis(edit state, "{i}") })
}

test "a row belongs to the team in its key" {
  team = Team { name: "Team", creator: "ann", members: ["ann"] }
  expect not is_allowed("ann", state => state.teams.put("red", Private("blue", team)))
  expect not is_allowed(
    "ann",
    state => state.analyses.put(("red", "a"), Private("blue", new_analysis())),
  )
  expect not is_allowed(
    "ann",
    state => state.uploads.put(("red", "first", 1), Private("blue", upload)),
  )
}

test "a member has created at most 100 teams" {
  expect is_allowed("ann", state => for i in 1..100 { put_team(edit state, "{i}", "ann") })
  expect not is_allowed("ann", state => for i in 1..101 { put_team(edit state, "{i}", "ann") })
}
