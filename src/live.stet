// Shows an analysis finishing. A watcher gets a server-sent event at once, and again as metrics are
// compared, and reads the analysis after each. The verdict is saved with the last metric.
import server/http { Request, SignedIn }
import server/updates
import ./access
import ./state { database }

pub fn watch(caller: SignedIn<Text>, edit out: http.Stream, request: Request, team: Str, id: Str) {
  updates.notify_on_change(request, caller.id, edit out, () => {
    // This is checked each time, so that the stream ends when the watcher loses access.
    access.analysis_for(database.state(), access.identify(caller), team, id).comparisons.size
  })
}
