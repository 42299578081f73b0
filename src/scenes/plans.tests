// How a scene writes a plan. These types are looser than the server's, so that a scene can send
// what a pipeline might, right or wrong. Thresholds, percentiles and a range are given as JSON, and
// a field that's none is left out.
import json
import ../numbers { span, times }

pub data Plan { release: Text = "v1", thresholds: Text? = none, metrics: List<PlanMetric> }

// Unless a scene says otherwise, it's a critical metric that hasn't changed.
pub data PlanMetric {
  name: Text = "x",
  weight: F64 = 1.0,
  bad_direction: Text = "increase",
  tolerance: F64 = 0.0,
  critical: Bool? = true,
  percentiles: Text? = none,
  valid_range: Text? = none,
  baseline: List<F64> = times(10, 5.0),
  canary: List<F64> = times(10, 5.0),
}

pub fn plan_of(metrics: [PlanMetric]) -> Plan { Plan { metrics } }

pub fn Plan.as_json(self) -> Text {
  var object = json.object().put("release", @release)
  if @thresholds is some(thresholds) { object = object.raw("thresholds", thresholds) }
  object.raw_list("metrics", @metrics.map(metric => metric.as_json())).finish()
}

fn PlanMetric.as_json(self) -> Text {
  var object = json.object()
    .put("name", @name)
    .put("weight", @weight)
    .put("bad_direction", @bad_direction)
    .put("tolerance", @tolerance)
  if @critical is some(critical) { object = object.put("critical", critical) }
  if @percentiles is some(entries) { object = object.raw("percentiles", entries) }
  if @valid_range is some(range) { object = object.raw("valid_range", range) }
  object.put("baseline", @baseline).put("canary", @canary).finish()
}

// Returns a metric whose baseline is 0 to 19, and whose canary is `shift` higher.
pub fn shifted(name: Str, weight: Int, shift: Int, critical: Bool = false) -> PlanMetric {
  (baseline, canary) = (span(0, 19), span(shift, 19 + shift))
  PlanMetric { name, weight: F64(weight), tolerance: 1.0, critical, baseline, canary }
}

// Memory regresses, and has a fifth of the weight.
pub fn marginal_plan() -> Plan {
  plan_of([
    shifted("latency", 5, 0, critical: true),
    shifted("memory", 2, 30),
    shifted("cpu", 3, 3),
  ])
}

// On a slow disk, each of these metrics takes a while to score.
pub fn long_plan(metric_count: Int) -> Plan {
  plan_of(List.filled_by(metric_count, i => shifted("metric {i}", 1, 0)))
}
