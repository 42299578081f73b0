// The stored data, and the rules that it follows. Rows are kept in memory, and each change is
// synced to a log on disk before its response is sent.
import json { Json }
import server/api_keys
import server/jobs
import server/private_rows { Private, Reader }
import server/saved_state { Tx }
import server/store
import ./analysis { Analysis }
import ./submission { Upload }

pub type TeamName = Text where 1 <= it.size <= 200

// A deleted team's row stays, with no members, until the last of its analyses has been erased.
// `erase_at` is when the next batch of those is due.
pub data Team { name: TeamName, creator: Text, members: List<Text>, erase_at: Moment? = none }

pub data TeamIndexes { member: store.Index<Text>, creator: store.Index<Text>, erase: store.Due }

pub TeamIndexes is store.Indexes<Text, Private<Team>> {
  fn add_keys(edit self, _id: Text, stored: Private<Team>) {
    for member in stored.read_for_index(@member).members { @member.add(member) }
    team = stored.read_for_index(@creator)
    if team.erase_at is none { @creator.add(team.creator) }
    @erase.add(team.erase_at)
  }
}

pub data AnalysisIndexes { pending: store.Index<Text> }

pub AnalysisIndexes is store.Indexes<(Text, Text), Private<Analysis>> {
  fn add_keys(edit self, key: (Text, Text), stored: Private<Analysis>) {
    if stored.read_for_index(@pending).report is none { @pending.add(key.0) }
  }
}

// Each row's owner is its team. Any module can find, count, save and remove a `Private` row, but
// only access.stet and the rules below can look inside one.
pub type State {
  pub teams: store.Table<Text, Private<Team>, store.InMemory, TeamIndexes> = store.Table(),

  // By team and id.
  pub analyses: store.Table<(Text, Text), Private<Analysis>, store.InMemory, AnalysisIndexes> =
    store.Table(),

  // The metrics that are still to be compared, by team, analysis and position in the plan.
  pub uploads: store.Table<(Text, Text, Int), Private<Upload>> = store.Table(),
}

pub State is store.Tables

pub const database = saved_state.Database<State>.new()

pub data AnalysisId { team: Text, id: Text }
pub AnalysisId is Json { is_saved = true }

// A job for each analysis that's still to be scored, whose owner is the team.
pub data Scorings {}

pub Scorings is jobs.Queue {
  name = "scorings"
  Value = AnalysisId
}

// Deleting this many of the largest analyses takes about a sixth of a second.
pub const max_deleted_at_once = 20

// The user that background changes are made for, which score analyses and erase deleted teams. No
// account or key has this id.
pub const background_user: Str = "background"

pub fn State.is_member(self, member: Str, team: Str) -> Bool {
  @teams.all_with_key(it => it.member, member).from(team).through(team).count() > 0
}

// A deleted account stays in its teams' rows for a moment, until `leave_one_team` gets to them.
pub fn has_account(tx: Tx, member: Str) -> Bool { tx.members.get(member) is not none }

pub fn State.add_uploads(edit self, team: Str, id: Str, uploads: [Upload]) {
  for position, upload in uploads {
    invariant every key: (Text, Text, Int) {
      (@uploads.row(key) is not none)
        == ((old @uploads).row(key) is not none
          or (key.0 == team and key.1 == id and 0 <= key.2 < position))
    }

    @uploads.insert((team, id, position), Private(team, upload))
  }
}

pub fn State.remove_analysis(edit self, team: Str, id: Str) {
  @analyses.remove((team, id))
  _ = @uploads.remove_range(:under((team, id)))
}

// Removes as many of a team's analyses as one change may. The newest go first, so that any scoring
// stops soon.
pub fn State.remove_some_analyses(edit self, team: Str) {
  claim (old @analyses).size() - @analyses.size() <= max_deleted_at_once
  claim if (old self).is_valid() { @is_valid() }

  keys = @analyses.all().under(team).reversed().limit(max_deleted_at_once).keys()
  for done, (_, id) in keys {
    invariant (old @analyses).size() - @analyses.size() <= done
    invariant if (old self).is_valid() { @is_valid() }

    @remove_analysis(team, id)
  }
}

// Whether one of the reader's analyses has still to compare the metric at this position.
fn State.awaits(self, reader: Reader, id: Str, position: Int) -> Bool {
  @analyses.get((reader.owner, id))?.read(reader) is some(analysis)
    and analysis.comparisons.size <= position < analysis.metric_count
}

// There's an upload for each metric that's still to be compared, and for no other.
spec fn State.is_valid(self) -> Bool {
  every key: (Text, Text, Int) { (@uploads.row(key) is not none) == @is_awaited(key) }
}

spec fn State.is_awaited(self, key: (Text, Text, Int)) -> Bool {
  (team, id, position) = key
  @analyses.row((team, id)) is some(stored)
    and stored.read(private_rows.read_as(stored.owner)) is some(analysis)
    and analysis.comparisons.size <= position < analysis.metric_count
}

pub proof fn new_state_is_valid() { claim State {}.is_valid() }

pub State is saved_state.Stored {
  keeps_members = true
  keeps_jobs = true

  // This runs after every change, whichever route or job made it. If a rule is broken, nothing is
  // saved. A rule that has a message is a quota, and the client gets 409 and that text.
  fn rules(before: State, after: State, edit tx: Tx) {
    // A new table won't compile until it's listed here.
    State { teams, analyses, uploads } = after

    only_members = teams.all_changes(before.teams, (id, old_team, new_team) => {
      stored = old_team else return after.is_member(tx.user_id, id)
      if stored.read(private_rows.read_as(id))?.erase_at is none {
        before.is_member(tx.user_id, id)
      } else {
        // Once it's deleted, it can only be erased.
        tx.user_id == background_user
          and (new_team?.read(private_rows.read_as(id))?.members.is_empty() else true)
      }
    })

    tx.guard_rule("only its members can change a team", only_members)

    keeps_a_member = teams.all_changes(before.teams, (id, old_team, new_team) => {
      was = old_team?.read(private_rows.read_as(id)) else return true
      now = new_team?.read(private_rows.read_as(id)) else return true
      now.erase_at is not none
        or now.members.any(member => has_account(tx, member))
        or not was.members.any(member => has_account(tx, member))
    })

    tx.guard_rule("a team's last member can't leave it", keeps_a_member)

    only_its_team = analyses.all_changes(
      before.analyses,
      ((team, _), _, _) => may_edit(before, tx, team),
    ) and uploads.all_changes(before.uploads, ((team, _, _), _, _) => may_edit(before, tx, team))
    tx.guard_rule("only its team can change an analysis", only_its_team)

    verdict_is_final = analyses.all_changes(before.analyses, (_, old_row, new_row) => {
      stored = old_row else return true
      new_row is none or stored.read(private_rows.read_as(stored.owner))?.report is none
    })

    kept_verdict = tx.keeps_rule("a verdict never changes", verdict_is_final)
    proved require kept_verdict

    only_scoring = analyses.all_changes(before.analyses, (key, old_row, new_row) => {
      is_edit = old_row is not none and new_row is not none
      not is_edit or (tx.user_id == background_user and before.uploads.count_under(key) > 0)
    })

    tx.guard_rule("an analysis is edited only by scoring it", only_scoring)

    // A row's owner decides who can read it.
    true_owner = teams.all_changes(before.teams, (team, _, row) => is_owned_by(row, team))
      and analyses.all_changes(before.analyses, ((team, _), _, row) => is_owned_by(row, team))
      and uploads.all_changes(before.uploads, ((team, _, _), _, row) => is_owned_by(row, team))
    kept_true_owner = tx.keeps_rule("a row belongs to the team in its key", true_owner)
    proved require kept_true_owner

    nothing_left = teams.all_changes(before.teams, (team, _, row) => {
      row is not none or analyses.count_under(team) == 0
    })
      and analyses.all_changes(before.analyses, (key, _, row) => {
        row is not none or uploads.count_under(key) == 0
      })

    kept_nothing_left = tx.keeps_rule("what's deleted leaves no rows behind", nothing_left)
    proved require kept_nothing_left

    // A change that takes over a second is refused, however often it's tried.
    is_small = before.analyses.size() - analyses.size() <= max_deleted_at_once
    kept_small = tx.keeps_rule("a change deletes at most 20 analyses", is_small)
    proved require kept_small

    // Scoring goes on for as long as there are uploads, so a missing one would leave an analysis
    // pending for good.
    has_its_uploads = uploads.all_changes(
      before.uploads,
      ((team, id, position), old_row, new_row) => {
        (old_row is none or new_row is none)
          and (new_row is not none) == after.awaits(private_rows.read_as(team), id, position)
      },
    )
      and analyses.all_changes(before.analyses, ((team, id), _, row) => {
        analysis = row?.read(private_rows.read_as(team)) else return true
        compared = analysis.comparisons.size
        awaited = List.filled_by(analysis.metric_count - compared, at => compared + at)
        uploads.count_under((team, id)) == awaited.size
          and awaited.all(position => uploads.has((team, id, position)))
      })

    tx.guard_rule(
      "an analysis has the uploads that it still needs, as they were sent",
      has_its_uploads,
    )
    if not tx.skips_proof {
      proved require if before.is_valid() { after.is_valid() }
    }

    // A rule can count a team's jobs, but can't see which analyses they're for.
    has_its_job = analyses.all_changes(before.analyses, ((team, _), _, _) => {
      Scorings {}.count_for(tx, team) >= analyses.count_by(it => it.pending, team)
    })

    tx.guard_rule("a team has a job for each pending analysis", has_its_job)

    tx.guard_rule(
      "a team has at most 10,000 analyses",
      analyses.all_changes(
        before.analyses,
        ((team, _), _, _) => analyses.count_under(team) <= 10_000,
      ),
      message: "The team has too many analyses. Delete some old ones.",
    )

    tx.guard_rule(
      "a member has created at most 100 teams",
      teams.count_by(it => it.creator, tx.user_id) <= 100,
      message: "You have created too many teams.",
    )
  }
}

fn may_edit(state: State, tx: Tx, team: Str) -> Bool {
  tx.user_id == background_user
    or state.is_member(tx.user_id, team)
    or api_keys.list(tx.members, :team(team)).any(key => tx.user_id == "key:{key.id}")
}

fn is_owned_by<T>(row: Private<T>?, team: Str) -> Bool { row is none or row?.owner == team }
