// The stored data, and the rules that it follows. Rows are kept in memory, and each change is
// synced to a log on disk before its response is sent.
import server/private_rows { Private }
import server/saved_state { Tx }
import server/store

pub type TeamName = Text where 1 <= it.size <= 200
pub data Team { name: TeamName, creator: Text, members: List<Text> }

pub data TeamIndexes { member: store.Index<Text>, creator: store.Index<Text> }

pub TeamIndexes is store.Indexes<Text, Private<Team>> {
  fn add_keys(edit self, _id: Text, stored: Private<Team>) {
    for member in stored.read_for_index(@member).members { @member.add(member) }
    @creator.add(stored.read_for_index(@creator).creator)
  }
}

// Each row's owner is its team. Any module can find, count, save and remove a `Private` row, but
// can only look inside one through access.stet.
pub type State {
  pub teams: store.Table<Text, Private<Team>, store.InMemory, TeamIndexes> = store.Table(),
}

pub State is store.Tables

pub const database = saved_state.Database<State>.new()

pub fn State.is_member(self, member: Str, team: Str) -> Bool {
  @teams.all_with_key(it => it.member, member).from(team).through(team).count() > 0
}

pub State is saved_state.Stored {
  keeps_members = true

  // This runs after every change, whichever route or job made it. If a rule is broken, nothing is
  // saved. A rule that has a message is a quota, and the client gets 409 and that text.
  fn rules(before: State, after: State, edit tx: Tx) {
    // A new table won't compile until it's listed here.
    State { teams } = after

    only_members = teams.all_changes(before.teams, (id, old_team, _) => {
      if old_team is none {
        after.is_member(tx.user_id, id)
      } else {
        before.is_member(tx.user_id, id)
      }
    })

    tx.guard_rule("only its members can change a team", only_members)

    // A row's owner decides who can read it.
    true_owner = teams.all_changes(before.teams, (id, _, row) => row is none or row?.owner == id)
    tx.guard_rule("a team's row belongs to that team", true_owner)

    tx.guard_rule(
      "a member has created at most 100 teams",
      teams.count_by(it => it.creator, tx.user_id) <= 100,
      message: "You have created too many teams.",
    )
  }
}
