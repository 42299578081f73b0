// Fills a team with as many of the widest analyses as it may have, and deletes it. That takes about
// 25 minutes. Run it against a new server:
//
//     stet build && DATA=$(mktemp -d) tmp/main &
//     URL=http://127.0.0.1:8080 stet run slow/full_team.stet
import json { Json }
import settings
import tasks
import web

data Joined is Json { token: Text }
data Created is Json { id: Text }
data Entry is Json { at: Int, tolerance: F64, limit: F64 }

fn widest_plan() -> Text {
  entries = List.filled_by(5, i => Entry { at: 60 + 10 * i, tolerance: 0.1, limit: 0.5 })
  metrics = List.filled_by(200, at => {
    json.object()
      .put("name", "metric {at}".pad_end(200, '.'))
      .put("weight", 1)
      .put("bad_direction", "increase")
      .put("tolerance", 0)
      .put("critical", true)
      .put("percentiles", entries)
      .object("valid_range", json.object().put("min", 0).put("max", 2))
      .put("baseline", List.filled(20, 0.1))
      .put("canary", List.filled(20, 1.1))
      .finish()
  })

  "\{\"release\":\"v1\",\"metrics\":[{metrics.join(",")}]}"
}

fn main() {
  url = settings.url("URL") else panic("URL isn't set")
  var api = web.Client { site: web.site(url) }
  token = api.post_json<Joined>("/join", `{"name":"ann","password":"a long password"}`).token
  api.auth = web.bearer_from_secret(copy token, url)
  team = api.post_json<Created>("/teams", `{"name":"Checkout"}`).id

  upload = web.Request { method: "POST", body: :json(widest_plan()) }
  loop {
    match api.send("/teams/{team}/analyses", upload).status() {
      some(202) => {}
      some(429) => _ = tasks.sleep(100ms)
      some(409) => break
      else => panic("an upload failed")
    }
  }

  _ = api.request("/teams/{team}", web.Request { method: "DELETE" })
  if api.send("/teams/{team}/analyses", web.Request {}).status() != some(404) {
    panic("the team is still there")
  }
}
