// These tests break each rule in `State.rules` on purpose. The routes never do, so nothing else
// would notice if a rule were weakened or removed.
import server/members
import ./measurements { Sample, Samples }
import ./scoring { Metric, Thresholds }

const metric = Metric {
  name: "m",
  weight: 1,
  bad_direction: :increase,
  tolerance: 0.0,
  critical: true,
}

const upload = Upload { metric, samples: Samples { baseline: [1.0], canary: [1.0] } }

fn new_analysis(metric_count: Size = 1) -> Analysis {
  Analysis("v1", Moment.epoch(), Thresholds {}, metric_count)
}

fn add_analysis(edit state: State, id: Str) {
  state.analyses.put(("red", id), Private("red", new_analysis()))
  state.uploads.put(("red", id, 0), Private("red", upload))
}

fn finish(edit state: State, id: Str, canary: Sample) {
  var analysis = new_analysis()
  analysis.record(scoring.compare(metric, Samples { baseline: [1.0], canary: [canary] }))
  state.analyses.put(("red", id), Private("red", analysis))
  state.uploads.remove(("red", id, 0))
}

fn remove_analysis(edit state: State, id: Str) {
  state.analyses.remove(("red", id))
  state.uploads.remove(("red", id, 0))
}

fn put_team(edit state: State, id: Str, member: Str) {
  state.teams.put(id, Private(id, Team { name: "Team", creator: member, members: [member] }))
}

// Returns the first rule that `user_id` breaks by this edit. It starts from a State in which Ann is
// the one member of the team "red", which has the pending analysis "first" and the finished "done".
// After the edit, the team has `job_count` jobs.
fn broken_rule(user_id: Str, make_edit: fn(edit State), job_count: Int = 2) -> Text? {
  var before = State {}
  put_team(edit before, "red", "ann")
  for id in ["first", "done"] { add_analysis(edit before, id) }
  finish(edit before, "done", 1.0)
  var after = copy before, tx = saved_state.fake_tx(user_id, Moment.epoch())
  for _ in 0..job_count {
    Scorings {}.add(edit tx, "red", AnalysisId { team: "red", id: "first" })
  }

  make_edit(edit after)
  saved_state.run_rules(before, after, edit tx)
  tx.broken_rule.map(broken => "{broken.text()}")
}

fn is_allowed(user_id: Str, make_edit: fn(edit State)) -> Bool {
  broken_rule(user_id, make_edit) is none
}

fn delete_red(edit state: State) {
  state.teams.remove("red")
  for id in ["first", "done"] { remove_analysis(edit state, id) }
}

test "only its members can change a team" {
  rule = "only its members can change a team"
  expect is_allowed("ann", state => put_team(edit state, "red", "bo"))
  expect is_allowed("bo", state => put_team(edit state, "blue", "bo"))
  expect broken_rule(each("bo", background_user), delete_red) == rule
  expect broken_rule("bo", state => put_team(edit state, "red", "bo")) == rule
  expect broken_rule("bo", state => put_team(edit state, "blue", "ann")) == rule
}

test "a deleted team can only be erased, and only in the background" {
  team = Team { name: "Team", creator: "ann", members: [], erase_at: Moment.epoch() }
  var before = State {}
  before.teams.put("red", Private("red", team))

  (user_id, is_revived) = (each(background_user, "ann"), each(false, true))
  var after = copy before, tx = saved_state.fake_tx(user_id, Moment.epoch())
  if is_revived { put_team(edit after, "red", "ann") } else { after.teams.remove("red") }
  saved_state.run_rules(before, after, edit tx)
  expect (tx.broken_rule is none) == (user_id == background_user and not is_revived)
}

test "a team's last member can't leave it, though a deleted account is still in its row" {
  var tx = saved_state.fake_tx("", Moment.epoch())
  ann = members.add_account(edit tx, "ann", members.no_password(), database).id
  bo = members.add_account(edit tx, "bo", members.no_password(), database).id
  saved_state.act_as(edit tx, ann)
  team = Team { name: "Team", creator: ann, members: [ann, bo, "deleted"] }
  var before = State {}, after = State {}
  before.teams.put("red", Private("red", team))

  rule = "a team's last member can't leave it"
  (left, expected) = each<(Team, Text?)>(
    (Team { ..team, members: [bo, "deleted"] }, none),
    (Team { ..team, members: ["deleted"] }, rule),
    (Team { ..team, members: [] }, rule),
    (Team { ..team, members: [], erase_at: Moment.epoch() }, none),
  )

  after.teams.put("red", Private("red", left))
  saved_state.run_rules(before, after, edit tx)
  expect tx.broken_rule.map(broken => "{broken.text()}") == expected
}

test "only its team can change an analysis" {
  rule = "only its team can change an analysis"
  expect is_allowed("ann", state => add_analysis(edit state, "second"))
  expect is_allowed("ann", state => remove_analysis(edit state, "first"))
  outsider = each("bo", "")
  expect broken_rule(outsider, state => add_analysis(edit state, "second")) == rule
  expect broken_rule(outsider, state => remove_analysis(edit state, "first")) == rule
  expect broken_rule(outsider, state => state.uploads.remove(("red", "first", 0))) == rule
}

test "an analysis is edited only by scoring it" {
  rule = "an analysis is edited only by scoring it"
  expect is_allowed(background_user, state => finish(edit state, "first", 2.0))
  expect broken_rule("ann", state => finish(edit state, "first", 2.0)) == rule
}

test "a verdict never changes" {
  rule = "a verdict never changes"
  user_id = each(background_user, "ann")
  expect broken_rule(user_id, state => finish(edit state, "done", 2.0)) == rule
  expect broken_rule(user_id, state => add_analysis(edit state, "done")) == rule
}

// Adds an analysis of two metrics, with an upload at each of these positions.
fn add_pair(edit state: State, positions: [Int]) {
  state.analyses.put(("red", "pair"), Private("red", new_analysis(2)))
  for position in positions {
    state.uploads.put(("red", "pair", position), Private("red", upload))
  }
}

test "an analysis has the uploads that it still needs, as they were sent" {
  rule = "an analysis has the uploads that it still needs, as they were sent"
  expect is_allowed("ann", state => add_pair(edit state, [0, 1]))
  for positions in [List<Int>(), [0], [1], [1, 2], [0, 1, 2]] {
    expect broken_rule("ann", state => add_pair(edit state, positions)) == rule
  }

  expect broken_rule(background_user, state => state.uploads.remove(("red", "first", 0))) == rule
  id = each("first", "done", "unknown")
  other = Upload { ..upload, metric: Metric { ..metric, critical: false } }
  expect broken_rule("ann", state => state.uploads.put(("red", id, 0), Private("red", other)))
    == rule

  // The samples go once they're compared.
  kept_samples = broken_rule(background_user, state => {
    finish(edit state, "first", 2.0)
    state.uploads.put(("red", "first", 0), Private("red", upload))
  })

  expect kept_samples == rule
}

test "what's deleted leaves no rows behind" {
  rule = "what's deleted leaves no rows behind"
  expect is_allowed("ann", delete_red)
  expect broken_rule("ann", state => state.teams.remove("red")) == rule
  expect broken_rule("ann", state => state.analyses.remove(("red", "first"))) == rule
}

test "a team has a job for each pending analysis" {
  rule = "a team has a job for each pending analysis"
  expect broken_rule("ann", state => add_analysis(edit state, "second"), job_count: 2) is none
  expect broken_rule("ann", state => add_analysis(edit state, "second"), job_count: 1) == rule
  expect broken_rule(background_user, state => finish(edit state, "first", 2.0), job_count: 0)
    is none
}

fn add_finished(edit state: State, count: Int) {
  for i in 0..count { finish(edit state, "{i}", 1.0) }
}

test "a team has at most 10,000 analyses" {
  expect is_allowed("ann", state => add_finished(edit state, 9_998))
  expect broken_rule("ann", state => add_finished(edit state, 9_999))
    == "The team has too many analyses. Delete some old ones."
}

test "a change deletes at most 20 analyses" {
  var before = State {}, tx = saved_state.fake_tx("ann", Moment.epoch())
  put_team(edit before, "red", "ann")
  add_finished(edit before, 21)
  (count, rule) = each((20, none), (21, some("a change deletes at most 20 analyses")))
  var after = copy before
  for i in 0..count { remove_analysis(edit after, "{i}") }
  saved_state.run_rules(before, after, edit tx)
  expect tx.broken_rule.map(broken => "{broken.text()}") == rule
}

test "a row belongs to the team in its key" {
  rule = "a row belongs to the team in its key"
  team = Team { name: "Team", creator: "ann", members: ["ann"] }
  expect broken_rule("ann", state => state.teams.put("red", Private("blue", team))) == rule
  expect broken_rule(
    "ann",
    state => state.analyses.put(("red", "a"), Private("blue", new_analysis())),
  ) == rule
  expect broken_rule(
    "ann",
    state => state.uploads.put(("red", "first", 1), Private("blue", upload)),
  ) == rule
}

test "a member has created at most 100 teams" {
  expect is_allowed("ann", state => for i in 1..100 { put_team(edit state, "{i}", "ann") })
  expect not is_allowed("ann", state => for i in 1..101 { put_team(edit state, "{i}", "ann") })
}
