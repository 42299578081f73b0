// The routes for a team's API keys, with which its pipelines upload samples and fetch verdicts.
import json { Json }
import server/account
import server/api_keys { Key }
import server/http { Created, Reply, Request, Response, SignedIn }
import server/members
import server/saved_state { Tx }
import server/verbs { Verbs }
import ./access { Viewer }
import ./state { database }

pub fn add_routes(edit router: http.Router<Text>) {
  router.with(members.slow, group => group.write("POST /teams/:team/keys", create))
  router.read("GET /teams/:team/keys", list)
  router.write("DELETE /teams/:team/keys/:id", revoke)
}

// The library adds the key's text to the response, and that's the only time it's shown. Ten minutes
// after logging in, a member has to send their password too.
fn create(caller: SignedIn<Text>, request: Request, team: Str) -> Response {
  // Refuse an outsider first, so that they can't learn whether the team has room for a key.
  _ = access.viewer_for(database.state(), caller, team)
  (password, label) = (account.password_if_sent(request), account.text_in(request, "label"))
  api_keys.create(
    request,
    caller,
    password,
    label,
    database,
    password_grace: 600s,
    (state, tx, key) => {
      _ = access.writer_for(state, tx, team)
      Created(key).respond()
    },
    rights: :team(team),
  )
}

data KeysResponse is Json { keys: List<Key> }

fn list(caller: SignedIn<Text>, team: Str) -> KeysResponse {
  viewer = access.viewer_for(database.state(), caller, team)
  KeysResponse { keys: api_keys.list(database.members(), :team(viewer.team())) }
}

fn revoke(caller: SignedIn<Text>, request: Request, team: Str, id: Str) -> Response {
  database.write(request, caller, (state, tx) => {
    viewer = access.writer_for(state, tx, team)
    api_keys.revoke(edit tx, :team(viewer.team()), id)
    tx.allow_when_full()
    http.empty(204)
  })
}

// Someone who leaves may have kept a copy of their keys. Those stay in the list, marked as revoked,
// so the team can see why a pipeline has stopped.
pub fn revoke_made_by(edit tx: Tx, viewer: Viewer, member: Str) {
  for key in api_keys.list(tx.members, :team(viewer.team())) {
    if key.creator == member and not key.revoked {
      api_keys.revoke(edit tx, :team(viewer.team()), key.id, keep_listed: true)
    }
  }
}
