// Who may see what. Handlers look inside rows only through a Viewer, and don't test the caller
// themselves.
import error
import server/api_keys
import server/http
import server/private_rows { Private, Reader }
import server/saved_state { Operator, Tx }
import ./analysis { Analysis }
import ./state { database, State }

// The right to read one team's rows.
pub check Viewer { reader: Reader }

// Someone else's team gets 404, as if it didn't exist.
pub fn viewer_for(state: State, caller: http.SignedIn<Text>, team: Str) -> Viewer {
  claim succeeds == state.is_member(caller.id, team)
  claim if succeeds { result.reader.owner == team }

  if not state.is_member(caller.id, team) { fail error.not_found() }
  Viewer { reader: private_rows.read_as(team) }
}

// The same for the member whom a change is made for, which a handler can't set.
pub fn writer_for(state: State, tx: Tx, team: Str) -> Viewer {
  claim succeeds == state.is_member(tx.user_id, team)
  claim if succeeds { result.reader.owner == team }

  if not state.is_member(tx.user_id, team) { fail error.not_found() }
  Viewer { reader: private_rows.read_as(team) }
}

// The caller of a route that's open to pipelines as well as to members.
pub check Client { pub readonly id: Text, pub readonly team_of_key: Text? }

pub fn identify(caller: http.SignedIn<Text>) -> Client {
  claim result.id == caller.id

  Client { id: caller.id, team_of_key: api_keys.team_of(database.members(), caller) }
}

// Like `viewer_for`, but it also lets in the team's own keys.
pub fn viewer_or_key(state: State, client: Client, team: Str) -> Viewer {
  claim succeeds == (client.team_of_key == team or state.is_member(client.id, team))
  claim if succeeds { result.reader.owner == team }

  if client.team_of_key != team and not state.is_member(client.id, team) { fail error.not_found() }
  Viewer { reader: private_rows.read_as(team) }
}

// privacy.stet proves that an outsider learns nothing from this, even from a refusal.
pub fn analysis_for(state: State, client: Client, team: Str, id: Str) -> Analysis {
  viewer_or_key(state, client, team).open(state.analyses.get((team, id)))
}

// Only background work has the Operator, so a handler can't call this.
pub fn background_viewer_for(_operator: Operator, team: Str) -> Viewer {
  claim result.reader.owner == team

  Viewer { reader: private_rows.read_as(team) }
}

pub fn Viewer.team(self) -> Str { @reader.owner }

// Fails with 404 unless the row is there, and is the viewer's team's.
pub fn Viewer.open<T: Copy + Owned>(self, row: Private<T>?) -> T {
  claim succeeds == (row is some(stored) and stored.owner == @reader.owner)

  stored = row else fail error.not_found()
  error.found(stored.read(@reader))
}
