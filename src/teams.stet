// The routes for teams and their members.
import error
import json { Json }
import server/api_keys
import server/http { Created, Reply, Request, Response, SignedIn }
import server/jobs
import server/private_rows { Private }
import server/saved_state { Tx }
import server/verbs { Verbs }
import ./access { Viewer }
import ./paging { Wanted }
import ./pipeline_keys
import ./state { database, has_account, background_user, State, Team, TeamName }

const max_members = 1000

pub fn add_routes(edit router: http.Router<Text>) {
  router.write("POST /teams", create)
  router.read("GET /teams", list)
  router.write("DELETE /teams/:team", delete)
  router.write("POST /teams/:team/members", add_member)
  router.read("GET /teams/:team/members", list_members)
  router.write("DELETE /teams/:team/members/:member", remove_member)

  database.background(edit router, operator => {
    jobs.when_due(
      database,
      state => state.teams.times(it => it.erase),
      (state, tx, team) => {
        tx.act_for(operator, background_user)
        erase_batch(edit state, edit tx, access.background_viewer_for(operator, team))
      },
    )
  })
}

data NewTeam is Json { name: TeamName }
data TeamResponse is Json { id: Text, name: Text }

fn create(caller: SignedIn<Text>, request: Request, new: NewTeam) -> Response {
  database.write(request, caller, (state, tx) => {
    id = tx.new_id()
    team = Team { name: new.name, creator: tx.user_id, members: [tx.user_id] }
    state.teams.insert(id, Private(id, team))
    Created(TeamResponse { id, name: new.name }).respond()
  })
}

data TeamsResponse { teams: List<TeamResponse>, next: Text? }
TeamsResponse is Json { writes_null = true }

fn list(caller: SignedIn<Text>, request: Request, wanted: Wanted) -> TeamsResponse {
  database.read(request, state => {
    rows = state.teams.all_with_key(it => it.member, caller.id)
    page = rows.page(wanted.from, wanted.limit, (id, stored) => {
      TeamResponse { id, name: access.viewer_for(state, caller, id).open(stored).name }
    })

    TeamsResponse { teams: page.items, next: page.next }
  })
}

fn delete(caller: SignedIn<Text>, request: Request, team: Str) -> Response {
  database.write(request, caller, (state, tx) => {
    disband(edit state, edit tx, access.writer_for(state, tx, team))
    http.empty(204)
  })
}

// Everyone loses access at once, though a large team's rows take several changes to erase.
fn disband(edit state: State, edit tx: Tx, viewer: Viewer) {
  api_keys.revoke_team_keys(edit tx, viewer.team())
  erase_batch(edit state, edit tx, viewer)
}

// Erases some of a team's analyses, and then the team if none are left. Otherwise it schedules the
// next batch. An analysis's job ends by itself once it finds nothing to compare.
fn erase_batch(edit state: State, edit tx: Tx, viewer: Viewer) {
  // A new table won't compile until it's listed here.
  State { teams: _, analyses: _, uploads: _ } = state
  tx.allow_when_full()
  team = viewer.team()
  state.remove_some_analyses(team)
  if state.analyses.count_under(team) == 0 {
    state.teams.remove(team)
    return
  }

  row = viewer.open(state.teams.get(team))
  erase_at = (row.erase_at else tx.now) + 1ms
  state.teams.put(team, Private(team, Team { ..row, members: [], erase_at }))
}

// An account's id can't be guessed, unlike its name, so a stranger can't put someone in a team.
data NewMember is Json { id: Text }

data MemberResponse is Json { id: Text, name: Text }
data MembersResponse is Json { members: List<MemberResponse> }

fn add_member(caller: SignedIn<Text>, request: Request, team: Str, new: NewMember) -> Response {
  database.write(request, caller, (state, tx) => {
    var row = access.writer_for(state, tx, team).open(state.teams.get(team))
    member = tx.members.get(new.id) else fail error.not_found("no account has that id")
    if row.members.has(member.id) { fail error.conflict("they're a member already") }
    if row.members.size >= max_members { fail error.conflict("the team has too many members") }
    row.members.push(member.id)
    state.teams.put(team, Private(team, row))
    Created(MemberResponse { id: member.id, name: member.name }).respond()
  })
}

fn list_members(caller: SignedIn<Text>, request: Request, team: Str) -> MembersResponse {
  row = database.read(request, state => {
    access.viewer_for(state, caller, team).open(state.teams.get(team))
  })

  // A deleted account stays in the row for a moment, until `leave_one_team` gets to it.
  accounts = database.members()
  members = row.members.filter_map(id => MemberResponse { id, name: (try accounts.get(id)).name })
  MembersResponse { members }
}

fn remove_member(caller: SignedIn<Text>, request: Request, team: Str, member: Str) -> Response {
  database.write(request, caller, (state, tx) => {
    viewer = access.writer_for(state, tx, team)
    row = viewer.open(state.teams.get(team))
    if not state.is_member(member, team) { fail error.not_found() }
    if not row.members.any(other => other != member and has_account(tx, other)) {
      fail error.conflict("the last member can only delete the team")
    }

    dismiss(edit state, edit tx, viewer, member)
    http.empty(204)
  })
}

fn dismiss(edit state: State, edit tx: Tx, viewer: Viewer, member: Str) {
  var row = viewer.open(state.teams.get(viewer.team()))
  row.members.retain(id => id != member)
  state.teams.put(viewer.team(), Private(viewer.team(), row))
  pipeline_keys.revoke_made_by(edit tx, viewer, member)
  tx.withhold_stored_responses(member)
  tx.allow_when_full()
}

// Takes a deleted account out of one of its teams, and deletes that team if nobody else is in it.
// Returns false if it has no teams left.
pub fn leave_one_team(edit state: State, edit tx: Tx, member: Str) -> Bool {
  [team] = state.teams.all_with_key(it => it.member, member).limit(1).keys() else return false
  viewer = access.writer_for(state, tx, team)
  if viewer.open(state.teams.get(team)).members.size == 1 {
    disband(edit state, edit tx, viewer)
  } else {
    dismiss(edit state, edit tx, viewer, member)
  }

  true
}
