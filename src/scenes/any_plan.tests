// Random plans, whose replies are compared with what the scoring code gives when it's called
// itself.
import json
import random
import server/scenarios { kill, set_disk_fault, start, wait }
import ../glitches { ValidRange }
import ../main { with_server }
import ../measurements { Direction, Sample, Samples, Tolerance }
import ../percentiles { Entry, Percent, Reading }
import ../scoring { Alpha, Comparison, Metric, MetricName, Score, Summary, Thresholds, Weight }
import ./plans { Plan, PlanMetric }
import ./steps { finished, new_team, sign_up, submit }

with scenarios

// Returns a metric with every field drawn at random, and enough valid samples for any alpha.
fn any_metric(edit rng: random.Rng, name: MetricName) -> (Metric, Samples) {
  metric = Metric {
    name,
    weight: Weight.units(1 + rng.below(100_000)),
    bad_direction: Direction.all[rng.below(3)],
    tolerance: F64(rng.below(8)) / 2.0,
    critical: rng.below(4) == 0,
    valid_range: match rng.below(4) {
      0 => ValidRange { min: -10.0 }
      1 => ValidRange { max: 19.0 }
      2 => ValidRange { min: -10.0, max: 19.0 }
      else => none
    },
  }

  shift = rng.below(21) - 10
  baseline = List.filled_by(14 + rng.below(6), _ => Sample(F64(rng.below(10))))
  canary = List.filled_by(14 + rng.below(6), _ => Sample(F64(rng.below(10) + shift)))
  (metric, Samples { baseline: baseline + outliers(edit rng), canary: outliers(edit rng) + canary })
}

fn outliers(edit rng: random.Rng) -> List<Sample> {
  List.filled_by(rng.below(4), _ => Sample([-10.5, 19.5][rng.below(2)]))
}

// Returns up to five entries, with a tolerance only if `may_test`.
fn any_entries(edit rng: random.Rng, metric: Metric, may_test: Bool) -> List<Entry> {
  if metric.bad_direction is :either { return [] }
  List.filled_by(rng.below(6), place => {
    at = Percent.units(10_000 - 1000 * place - rng.below(1000))
    (tolerance, limit) = (Tolerance(F64(rng.below(8)) / 2.0), Sample(F64(rng.below(30) - 10)))
    match if may_test { rng.below(3) } else { 0 } {
      0 => Entry { at, limit }
      1 => Entry { at, tolerance }
      else => Entry { at, tolerance, limit }
    }
  })
}

fn entry_json(entry: Entry) -> json.Writer {
  json.object().put("at", entry.at).put("tolerance", entry.tolerance).put("limit", entry.limit)
}

fn reading_json(reading: Reading) -> Text {
  entry_json(reading.entry)
    .put("baseline", reading.baseline)
    .put("canary", reading.canary)
    .put("worse_count", reading.worse_count)
    .put("p_value", reading.p_value)
    .put("past_limit", reading.past_limit)
    .finish()
}

fn range_json(valid_range: ValidRange?) -> Text {
  range = valid_range else return "null"
  json.object().put("min", range.min).put("max", range.max).finish()
}

fn summary_json(side: Summary) -> json.Writer {
  json.object().put("count", side.count).put("median", side.median).put("glitches", side.glitches)
}

fn as_sent(metric: Metric, samples: Samples, entries: [Entry]) -> PlanMetric {
  listed = entries.map(entry => entry_json(entry).finish()).join(",")
  PlanMetric {
    name: metric.name,
    weight: F64(metric.weight),
    bad_direction: metric.bad_direction.name,
    tolerance: metric.tolerance,
    critical: metric.critical,
    percentiles: if entries.is_empty() { none } else { "[{listed}]" },
    valid_range: metric.valid_range.map(range => range_json(range)),
    baseline: samples.baseline.map(sample => F64(sample)),
    canary: samples.canary.map(sample => F64(sample)),
  }
}

// The proofs cover each step from a parsed plan to a reply's record. This covers what's between and
// around them: the JSON, the handlers, the store and the workers.
test "any plan gets the reply that scoring it directly would give, even across a crash" (
  seed: u32,
) {
  var rng = random.new(seed)
  metrics = List.filled_by(1 + rng.below(5), at => any_metric(edit rng, "metric {at}"))
  (alpha, pass_score, marginal_score) = [
    (Alpha(0.000001), Score(60), Score(30)),
    (Alpha(0.01), Score(100), Score(0)),
    (Alpha(0.5), Score(80), Score(50)),
  ][rng.below(3)]

  sent = json.object()
    .put("alpha", alpha)
    .put("pass_score", pass_score)
    .put("marginal_score", marginal_score)
    .finish()

  // At a lower alpha, these samples could be too few for a percentile's test.
  planned = metrics.map(((metric, samples)) => {
    (metric, samples, any_entries(edit rng, metric, may_test: alpha == 0.5))
  })

  plan = Plan {
    thresholds: sent,
    metrics: planned.map(((metric, samples, entries)) => as_sent(metric, samples, entries)),
  }

  comparisons =
    planned.map(((metric, samples, entries)) => scoring.compare(metric, samples, entries))
  report = scoring.judge(comparisons, Thresholds { alpha, pass_score, marginal_score })
  crash_after = 100ms * rng.below(8)

  with_server(() => {
    ann = sign_up("ann")
    team = new_team(ann)
    set_disk_fault(:slow(100ms))
    path = submit(ann, team, plan)
    wait(crash_after)
    kill()
    start([])

    result = finished(ann, path)
    expect result.json_at("thresholds") == sent
    expect result.text_at("verdict") == report.verdict.name
    expect result.json_at("score") == "{report.score}"
    expect result.int_at("metrics.size") == metrics.size
    for at, finding in report.findings {
      Comparison { metric, baseline, canary, p_value, whole_p_value, readings } = finding.comparison
      expect result.json_at("metrics.{at}")
        == json.object()
          .put("name", metric.name)
          .put("weight", metric.weight)
          .put("bad_direction", metric.bad_direction.name)
          .put("tolerance", metric.tolerance)
          .put("critical", metric.critical)
          .raw("valid_range", range_json(metric.valid_range))
          .object("baseline", summary_json(baseline))
          .object("canary", summary_json(canary))
          .put("whole_p_value", whole_p_value)
          .raw("percentiles", "[{readings.map(reading_json).join(",")}]")
          .put("p_value", p_value)
          .put("adjusted_p_value", finding.adjusted_p_value)
          .put("passed", finding.passed)
          .finish()
    }
  })
}
