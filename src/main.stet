// A service that scores teams' canary analyses. NOTES.md lists the rules that must always hold.

import cores
import settings
import system
import server/auth
import server/config
import server/http
import server/members
import server/private_rows
import server/saved_state
import ./access
import ./accounts
import ./analyses
import ./pipeline_keys
import ./privacy
import ./state { database }
import ./teams
import ./workers { Work }

// A team's rows can only be read through these, and each has a claim about whom it lets in. That
// trusts sign-in, and doesn't follow a row once it's been read. The rules read any team's
// rows, but can only refuse a change.
claim never uses private_rows.read_as except [
  access.viewer_for,
  access.writer_for,
  access.viewer_or_key,
  access.background_viewer_for,
  state.State.rules,
]

fn add_routes(edit router: http.Router<Text>, worker_count: Int) {
  accounts.add_routes(edit router)
  teams.add_routes(edit router)
  pipeline_keys.add_routes(edit router)
  analyses.add_routes(edit router)
  workers.start(edit router, worker_count)
  router.health("/healthz", () => true)
}

fn sign_in(request: http.SignInRequest) -> auth.SignIn<Text> {
  members.identify_caller(request, database.members())
}

// HOSTS lists the names that the server answers to, DATA is the folder for its data, and WORKERS
// is how many analyses are scored at once.
fn main() {
  system.private_file_modes()  // so that this machine's other users can't read what it saves
  host = settings.host("HOST") else "127.0.0.1"
  port = settings.port("PORT") else 8080
  worker_count = settings.int("WORKERS", 1, 64) else 4

  http_config = http.Config {
    max_body: 65_536,
    logged_params: ["team", "member", "id"],  // The log shows these for each write.
  }

  // Check the settings first, since opening the data may upgrade it, and that can't be undone.
  http_config.validate(host)
  with saved_state.Store = database.open(), Work = workers.new_queue() {
    // Up to four cores serve requests. They share what's provided above, and each has its own
    // copy of anything that's created inside this call.
    cores.each(config.core_count(port), _ => {
      http.serve(
        host,
        port,
        http_config,
        sign_in,
        http.coded_errors,
        router => add_routes(edit router, worker_count),
        store: database.upkeep(),
      )
    })
  }
}
