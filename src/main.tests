// These tests run the real server on a simulated network, disk and clock.
import json
import random
import tasks
import server/access_test { Customer }
import server/request_search
import server/two_worlds
import server/scenarios {
  Reply, TestClient, anonymous, as_user, becomes_true, checkpoint, kill, move_clock, set_disk_fault,
  start, stored_rows, wait,
}
import ./glitches { ValidRange }
import ./percentiles { Entry, Percent, Reading }
import ./rank_sum { Direction, Sample, Samples, Tolerance }
import ./scenes/steps {
  add_member, finished, id_of, log_in, naming, new_pipeline, new_team, sign_up,
}
import ./scoring { Alpha, Comparison, Metric, MetricName, Score, Summary, Thresholds, Weight }

pub fn with_server(scene: fn()) { scenarios.run(main, scene) }

pub fn with_workers(count: Int, scene: fn()) {
  scenarios.run(main, settings: ["WORKERS={count}"], scene)
}

// Returns a metric whose baseline is 0 to 19, and whose canary is `shift` higher.
fn metric(name: Str, weight: Int, shift: Int, critical: Bool = false) -> Text {
  json.object()
    .put("name", name)
    .put("weight", weight)
    .put("bad_direction", "increase")
    .put("tolerance", 1)
    .put("critical", critical)
    .put("baseline", List.filled_by(20, i => i))
    .put("canary", List.filled_by(20, i => i + shift))
    .finish()
}

fn plan(metrics: [Text], release: Str = "v1") -> Text {
  "\{\"release\":\"{release}\",\"metrics\":[{metrics.join(",")}]}"
}

// Returns the new analysis's path.
fn submit(client: TestClient, team: Str, body: Str) -> Text {
  reply = client.post("{team}/analyses", body)
  expect reply.status() == 202 and reply.text_at("status") == "pending"
  "{team}/analyses/{reply.text_at("id")}"
}

// Returns a metric with every field drawn at random, and enough valid samples for any alpha.
fn any_metric(edit rng: random.Rng, name: MetricName) -> (Metric, Samples) {
  metric = Metric {
    name,
    weight: Weight.units(1 + rng.below(100_000)),
    bad_direction: Direction.all[rng.below(3)],
    tolerance: F64(rng.below(8)) / 2.0,
    critical: rng.below(4) == 0,
    valid_range: match rng.below(4) {
      0 => ValidRange { min: -10.0 }
      1 => ValidRange { max: 19.0 }
      2 => ValidRange { min: -10.0, max: 19.0 }
      else => none
    },
  }

  shift = rng.below(21) - 10
  baseline = List.filled_by(14 + rng.below(6), _ => Sample(F64(rng.below(10))))
  canary = List.filled_by(14 + rng.below(6), _ => Sample(F64(rng.below(10) + shift)))
  (metric, Samples { baseline: baseline + outliers(edit rng), canary: outliers(edit rng) + canary })
}

fn outliers(edit rng: random.Rng) -> List<Sample> {
  List.filled_by(rng.below(4), _ => Sample([-10.5, 19.5][rng.below(2)]))
}

fn as_json(metric: Metric, samples: Samples) -> Text {
  json.object()
    .put("name", metric.name)
    .put("weight", metric.weight)
    .put("bad_direction", metric.bad_direction.name)
    .put("tolerance", metric.tolerance)
    .put("critical", metric.critical)
    .put("baseline", samples.baseline)
    .put("canary", samples.canary)
    .finish()
}

// `entries` is the JSON that goes between the list's brackets.
fn with_entries(metric: Metric, samples: Samples, entries: Str) -> Text {
  as_json(metric, samples).replace(`"baseline"`, "\"percentiles\":[{entries}],\"baseline\"")
}

// `line` is a metric's JSON, and `range` is that of its `valid_range`.
fn with_range(line: Str, range: Str) -> Text {
  line.replace(`"baseline"`, "\"valid_range\":{range},\"baseline\"")
}

// Returns up to five entries, with a tolerance only if `may_test`.
fn any_entries(edit rng: random.Rng, metric: Metric, may_test: Bool) -> List<Entry> {
  if metric.bad_direction is :either { return [] }
  List.filled_by(rng.below(6), place => {
    at = Percent.units(10_000 - 1000 * place - rng.below(1000))
    (tolerance, limit) = (Tolerance(F64(rng.below(8)) / 2.0), Sample(F64(rng.below(30) - 10)))
    match if may_test { rng.below(3) } else { 0 } {
      0 => Entry { at, limit }
      1 => Entry { at, tolerance }
      else => Entry { at, tolerance, limit }
    }
  })
}

fn entry_json(entry: Entry) -> json.Writer {
  json.object().put("at", entry.at).put("tolerance", entry.tolerance).put("limit", entry.limit)
}

fn reading_json(reading: Reading) -> Text {
  entry_json(reading.entry)
    .put("baseline", reading.baseline)
    .put("canary", reading.canary)
    .put("worse_count", reading.worse_count)
    .put("p_value", reading.p_value)
    .put("past_limit", reading.past_limit)
    .finish()
}

fn range_json(valid_range: ValidRange?) -> Text {
  range = valid_range else return "null"
  json.object().put("min", range.min).put("max", range.max).finish()
}

fn summary_json(side: Summary) -> json.Writer {
  json.object().put("count", side.count).put("median", side.median).put("glitches", side.glitches)
}

// The proofs cover each step from a parsed plan to a reply's record. This covers what's between and
// around them: the JSON, the handlers, the store and the workers.
test "any plan gets the reply that scoring it directly would give, even across a crash" (seed: u32)
    with scenarios {
  var rng = random.new(seed)
  metrics = List.filled_by(1 + rng.below(5), at => any_metric(edit rng, "metric {at}"))
  (alpha, pass_score, marginal_score) = [
    (Alpha(0.000001), Score(60), Score(30)),
    (Alpha(0.01), Score(100), Score(0)),
    (Alpha(0.5), Score(80), Score(50)),
  ][rng.below(3)]

  sent = json.object()
    .put("alpha", alpha)
    .put("pass_score", pass_score)
    .put("marginal_score", marginal_score)
    .finish()

  // At a lower alpha, these samples could be too few for a percentile's test.
  planned = metrics.map(((metric, samples)) => {
    (metric, samples, any_entries(edit rng, metric, may_test: alpha == 0.5))
  })

  lines = planned.map(((metric, samples, entries)) => {
    listed = entries.map(entry => entry_json(entry).finish()).join(",")
    line = if entries.is_empty() {
      as_json(metric, samples)
    } else {
      with_entries(metric, samples, listed)
    }

    if metric.valid_range is none { line } else { with_range(line, range_json(metric.valid_range)) }
  })

  body = plan(lines).replace(`"metrics"`, "\"thresholds\":{sent},\"metrics\"")
  comparisons =
    planned.map(((metric, samples, entries)) => scoring.compare(metric, samples, entries))
  report = scoring.judge(comparisons, Thresholds { alpha, pass_score, marginal_score })
  crash_after = 100ms * rng.below(8)

  with_server(() => {
    ann = sign_up("ann")
    team = new_team(ann)
    set_disk_fault(:slow(100ms))
    path = submit(ann, team, body)
    wait(crash_after)
    kill()
    start([])

    result = finished(ann, path)
    expect result.json_at("thresholds") == sent
    expect result.text_at("verdict") == report.verdict.name
    expect result.json_at("score") == "{report.score}"
    expect result.int_at("metrics.size") == metrics.size
    for at, finding in report.findings {
      Comparison { metric, baseline, canary, p_value, whole_p_value, readings } = finding.comparison
      expect result.json_at("metrics.{at}")
        == json.object()
          .put("name", metric.name)
          .put("weight", metric.weight)
          .put("bad_direction", metric.bad_direction.name)
          .put("tolerance", metric.tolerance)
          .put("critical", metric.critical)
          .raw("valid_range", range_json(metric.valid_range))
          .object("baseline", summary_json(baseline))
          .object("canary", summary_json(canary))
          .put("whole_p_value", whole_p_value)
          .raw("percentiles", "[{readings.map(reading_json).join(",")}]")
          .put("p_value", p_value)
          .put("adjusted_p_value", finding.adjusted_p_value)
          .put("passed", finding.passed)
          .finish()
    }
  })
}

// The next test tries each word of its scene in each route, so this has few.
fn tiny_plan(release: Str) -> Text {
  metric = Metric { name: "m", weight: 1, bad_direction: :increase, tolerance: 1.0, critical: true }
  plan([as_json(metric, Samples { baseline: [1.0, 1.0, 1.0], canary: [1.0, 1.0, 1.0] })], release)
}

test "an outsider can't tell that a team has an analysis" with scenarios {
  set_time_limit(5m)
  two_worlds.run(with_server, worlds => {
    (ann, bo) = (sign_up("ann"), sign_up("bo"))
    (team, own) = (new_team(ann), new_team(bo, "Search"))
    (pipeline, _) = new_pipeline(bo, own)
    secret = worlds.secretly(owner: ann, outsiders: [bo, pipeline, anonymous()], () => {
      reply = ann.post("{team}/analyses", tiny_plan("secret"))
      wait(1s)
      reply
    })

    _ = bo.get("{team}/analyses/{secret.text_at("id")}/events")
    for client in [bo, pipeline, anonymous()] { _ = client.delete("{team}/members/{id_of("ann")}") }
    _ = finished(bo, submit(bo, own, tiny_plan("v1")))
    worlds.also_get(["{own}/analyses?limit=1"])
  })
}

// Creates one customer, which is a team. The next two tests find each route by themselves.
fn set_up_customer(name: Str) -> Customer {
  (founder, spare) = (sign_up(name), sign_up("{name}_spare"))
  team = new_team(founder, name)
  seat = add_member(founder, team, "{name}_spare")
  (pipeline, _) = new_pipeline(founder, team, "{name}_pipeline")
  (old_pipeline, old_key) = new_pipeline(founder, team, "{name}_old_pipeline")

  metrics = ["increase", "decrease", "either"].map(
    bad => metric(bad, 1, 30).replace(`n":"increase"`, "n\":\"{bad}\"")
  )
  tail = metrics[0].replace(
    `"baseline"`,
    `"percentiles":[{"at":99,"tolerance":1,"limit":30}],"baseline"`,
  )
  body = plan([with_range(tail, `{"min":1,"max":90}`)] + metrics[1..], name).replace(
    `"metrics"`,
    `"thresholds":{"alpha":0.01,"pass_score":90,"marginal_score":60},"metrics"`,
  )
  _ = finished(founder, submit(founder, team, body))

  Customer {
    people: [founder, log_in(name), pipeline],
    refused: [(pipeline, "/teams/* except /teams/:team/analyses/*"), (pipeline, "DELETE /teams/*")],
    leavers: [
      (spare, founder.new_request("DELETE", seat, "")),
      (old_pipeline, founder.new_request("DELETE", old_key, "")),
    ],
  }
}

test "each route keeps teams apart" with scenarios {
  set_time_limit(5m)

  // Anyone may be added to a team that they've given their account's id to.
  access_test.run(with_server, set_up_customer, [:shared_input("POST /teams/:team/members", "id")])
}

// This sends thousands of generated requests, and fails if one breaks a rule in state.stet, causes
// a panic or gets a 500.
test "no sequence of requests breaks a rule" (seed: request_search.Seed) with scenarios {
  request_search.run(with_server, seed, set_up_customer)
}
