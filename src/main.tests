// These tests run the real server on a simulated network, disk and clock.
import json
import tasks
import server/access_test { Customer }
import server/request_search
import server/two_worlds
import server/scenarios {
  Reply, TestClient, anonymous, as_user, becomes_true, checkpoint, kill, move_clock, set_disk_fault,
  start, stored_rows, wait,
}
import ./rank_sum { Direction, Sample, Samples, Tolerance }
import ./scenes/steps {
  add_member, finished, id_of, log_in, naming, new_pipeline, new_team, sign_up,
}
import ./scoring { Alpha, Comparison, Metric, MetricName, Score, Summary, Thresholds, Weight }

pub fn with_server(scene: fn()) { scenarios.run(main, scene) }

pub fn with_workers(count: Int, scene: fn()) {
  scenarios.run(main, settings: ["WORKERS={count}"], scene)
}

// Returns a metric whose baseline is 0 to 19, and whose canary is `shift` higher.
fn metric(name: Str, weight: Int, shift: Int, critical: Bool = false) -> Text {
  json.object()
    .put("name", name)
    .put("weight", weight)
    .put("bad_direction", "increase")
    .put("tolerance", 1)
    .put("critical", critical)
    .put("baseline", List.filled_by(20, i => i))
    .put("canary", List.filled_by(20, i => i + shift))
    .finish()
}

fn plan(metrics: [Text], release: Str = "v1") -> Text {
  "\{\"release\":\"{release}\",\"metrics\":[{metrics.join(",")}]}"
}

// Returns the new analysis's path.
fn submit(client: TestClient, team: Str, body: Str) -> Text {
  reply = client.post("{team}/analyses", body)
  expect reply.status() == 202 and reply.text_at("status") == "pending"
  "{team}/analyses/{reply.text_at("id")}"
}

fn as_json(metric: Metric, samples: Samples) -> Text {
  json.object()
    .put("name", metric.name)
    .put("weight", metric.weight)
    .put("bad_direction", metric.bad_direction.name)
    .put("tolerance", metric.tolerance)
    .put("critical", metric.critical)
    .put("baseline", samples.baseline)
    .put("canary", samples.canary)
    .finish()
}

// `entries` is the JSON that goes between the list's brackets.
fn with_entries(metric: Metric, samples: Samples, entries: Str) -> Text {
  as_json(metric, samples).replace(`"baseline"`, "\"percentiles\":[{entries}],\"baseline\"")
}

// `line` is a metric's JSON, and `range` is that of its `valid_range`.
fn with_range(line: Str, range: Str) -> Text {
  line.replace(`"baseline"`, "\"valid_range\":{range},\"baseline\"")
}

// The next test tries each word of its scene in each route, so this has few.
fn tiny_plan(release: Str) -> Text {
  metric = Metric { name: "m", weight: 1, bad_direction: :increase, tolerance: 1.0, critical: true }
  plan([as_json(metric, Samples { baseline: [1.0, 1.0, 1.0], canary: [1.0, 1.0, 1.0] })], release)
}

test "an outsider can't tell that a team has an analysis" with scenarios {
  set_time_limit(5m)
  two_worlds.run(with_server, worlds => {
    (ann, bo) = (sign_up("ann"), sign_up("bo"))
    (team, own) = (new_team(ann), new_team(bo, "Search"))
    (pipeline, _) = new_pipeline(bo, own)
    secret = worlds.secretly(owner: ann, outsiders: [bo, pipeline, anonymous()], () => {
      reply = ann.post("{team}/analyses", tiny_plan("secret"))
      wait(1s)
      reply
    })

    _ = bo.get("{team}/analyses/{secret.text_at("id")}/events")
    for client in [bo, pipeline, anonymous()] { _ = client.delete("{team}/members/{id_of("ann")}") }
    _ = finished(bo, submit(bo, own, tiny_plan("v1")))
    worlds.also_get(["{own}/analyses?limit=1"])
  })
}

// Creates one customer, which is a team. The next two tests find each route by themselves.
fn set_up_customer(name: Str) -> Customer {
  (founder, spare) = (sign_up(name), sign_up("{name}_spare"))
  team = new_team(founder, name)
  seat = add_member(founder, team, "{name}_spare")
  (pipeline, _) = new_pipeline(founder, team, "{name}_pipeline")
  (old_pipeline, old_key) = new_pipeline(founder, team, "{name}_old_pipeline")

  metrics = ["increase", "decrease", "either"].map(
    bad => metric(bad, 1, 30).replace(`n":"increase"`, "n\":\"{bad}\"")
  )
  tail = metrics[0].replace(
    `"baseline"`,
    `"percentiles":[{"at":99,"tolerance":1,"limit":30}],"baseline"`,
  )
  body = plan([with_range(tail, `{"min":1,"max":90}`)] + metrics[1..], name).replace(
    `"metrics"`,
    `"thresholds":{"alpha":0.01,"pass_score":90,"marginal_score":60},"metrics"`,
  )
  _ = finished(founder, submit(founder, team, body))

  Customer {
    people: [founder, log_in(name), pipeline],
    refused: [(pipeline, "/teams/* except /teams/:team/analyses/*"), (pipeline, "DELETE /teams/*")],
    leavers: [
      (spare, founder.new_request("DELETE", seat, "")),
      (old_pipeline, founder.new_request("DELETE", old_key, "")),
    ],
  }
}

test "each route keeps teams apart" with scenarios {
  set_time_limit(5m)

  // Anyone may be added to a team that they've given their account's id to.
  access_test.run(with_server, set_up_customer, [:shared_input("POST /teams/:team/members", "id")])
}

// This sends thousands of generated requests, and fails if one breaks a rule in state.stet, causes
// a panic or gets a 500.
test "no sequence of requests breaks a rule" (seed: request_search.Seed) with scenarios {
  request_search.run(with_server, seed, set_up_customer)
}
