// Shows an analysis finishing, as server-sent events. There's a `metric` event for each metric as
// it's compared, and then a `verdict`. Their ids count from 1, so a client can resume after one.
import error
import json
import sse
import server/http { Request, SignedIn }
import server/rules
import server/updates
import ./access
import ./analysis { Analysis }
import ./state { database }
import ./views

pub fn watch(caller: SignedIn<Text>, edit out: http.Stream, request: Request, team: Str, id: Str) {
  client = access.identify(caller)
  last_id = (request.header("last-event-id") else "0").to_int()
  sent = Size.of(last_id else -1) else fail error.bad_request("last-event-id isn't an event's id")
  updates.stream(
    request,
    rules.caller(caller),
    updates.Options {},
    edit out,
    sent,
    () => (database.state(), database.members()),
    (state, position, events) => {
      analysis = access.viewer_or_key(state, client, team).open(state.analyses.get((team, id)))
      add_events(id, analysis, edit position, edit events)
    },
  )
}

fn add_events(
  id: Str,
  analysis: Analysis,
  edit sent: Size,
  edit events: List<sse.Event>,
) -> updates.Next {
  // A browser reconnects whenever a stream ends, until it's refused.
  if sent > analysis.metric_count { fail error.new(410, "this analysis has no more events") }

  while sent < analysis.comparisons.size {
    metric = views.compared(analysis.comparisons[sent])
    sent += 1
    events.push(sse.Event { id: "{sent}", name: "metric", data: json.encode(metric) })
  }

  if analysis.report is none { return :wait }
  sent += 1
  events.push(sse.Event {
    id: "{sent}",
    name: "verdict",
    data: json.encode(views.details(id, analysis)),
  })

  :end
}
