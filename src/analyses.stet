// The routes for a team's analyses.
import error
import json { Json }
import server/http { Accepted, Reply, Request, Response, SignedIn }
import server/jobs { Queue }
import server/private_rows { Private }
import server/verbs { Verbs }
import ./access
import ./analysis { Analysis }
import ./live
import ./paging { Wanted }
import ./state { database, AnalysisId, Scorings }
import ./submission { Submission }
import ./views { Details, Overview }

const max_pending = 50

// This leaves room for the most samples that an upload may have, at their full precision.
const upload_limits = http.Options { max_body: 32 << 20, cpu: 5s }

pub fn add_routes(edit router: http.Router<Text>) {
  // These are for a team's pipelines, as well as its members.
  router.with(http.Options { caller_kinds: ["_", "team_key"] }, open => {
    open.with(upload_limits, group => group.write("POST /teams/:team/analyses", submit))
    open.read("GET /teams/:team/analyses", list)
    open.read("GET /teams/:team/analyses/:id", show)
    open.stream("GET /teams/:team/analyses/:id/events", live.watch)
  })

  router.write("DELETE /teams/:team/analyses/:id", delete)
}

fn submit(
  caller: SignedIn<Text>,
  request: Request,
  team: Str,
  body: http.Later<Submission>,
) -> Response {
  client = access.identify(caller)

  // Refuse an outsider before going to the trouble of parsing.
  _ = access.viewer_or_key(database.state(), client, team)
  (release, thresholds, uploads) = request.compute(() => {
    submission = body.read()
    (submission.release, submission.thresholds, submission.uploads())
  })

  database.write(request, caller, (state, tx) => {
    _ = access.viewer_or_key(state, client, team)
    if Scorings {}.count_for(tx, team) >= max_pending {
      fail error.with_retry_after(error.new(429, "the team has too many analyses pending"), 5s)
    }

    id = tx.new_id()
    analysis = Analysis(release, tx.now, thresholds, uploads.size)
    state.analyses.insert((team, id), Private(team, analysis))
    state.add_uploads(team, id, uploads)
    Scorings {}.add(edit tx, team, AnalysisId { team, id })
    Accepted(views.overview(id, analysis)).respond()
  })
}

data AnalysesResponse { analyses: List<Overview>, next: Text? }
AnalysesResponse is Json { writes_null = true }

fn list(caller: SignedIn<Text>, request: Request, team: Str, wanted: Wanted) -> AnalysesResponse {
  client = access.identify(caller)
  database.read(request, state => {
    viewer = access.viewer_or_key(state, client, team)
    newest_first = state.analyses.all().under(team).reversed()
    page = newest_first.page(wanted.from, wanted.limit, ((_, id), stored) => {
      views.overview(id, viewer.open(stored))
    })

    AnalysesResponse { analyses: page.items, next: page.next }
  })
}

fn show(caller: SignedIn<Text>, request: Request, team: Str, id: Str) -> Details {
  client = access.identify(caller)
  database.read(request, state => views.details(id, access.analysis_for(state, client, team, id)))
}

fn delete(caller: SignedIn<Text>, request: Request, team: Str, id: Str) -> Response {
  database.write(request, caller, (state, tx) => {
    _ = access.writer_for(state, tx, team).open(state.analyses.get((team, id)))
    state.remove_analysis(team, id)
    http.empty(204)
  })
}
