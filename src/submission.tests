import ./numbers { side_of, span }
import ./percentiles { Percent }

// Returns a plan of `count` metrics that have `size` samples on each side. Every metric is critical
// and has the same samples on both sides, except the last, whose canary is worse in every sample.
fn plan(count: Int, size: Int, bad_direction: Direction = :increase) -> Submission {
  metrics = List.filled_by(count, at => NewMetric {
    name: "metric {at}",
    weight: 1,
    bad_direction,
    tolerance: 0.0,
    critical: true,
    baseline: side_of(span(0, size - 1)),
    canary: side_of(if at == count - 1 { span(size, 2 * size - 1) } else { span(0, size - 1) }),
  })

  Submission { release: "v1", metrics }
}

// Returns the field that it's refused for, or none if it's accepted.
fn refused_field(submission: Submission) -> Text? {
  _ = submission.uploads() catch e { return Text(error.field_of(e)) }
  none
}

test "if a plan is accepted, one critical metric that's worse in every sample fails it" {
  var submission = plan(each(1, 2, 7, 40, 200), each(1..=11), each(:increase, :either))
  submission.thresholds = Thresholds { alpha: each(0.000001, 0.01, 0.05, 0.5) }
  uploads = submission.uploads() catch _ { return }
  comparisons = uploads.map(upload => scoring.compare(upload.metric, upload.samples))
  expect scoring.judge(comparisons, submission.thresholds).verdict is :fail
}

test "in a plan of any size, a metric that's exactly at alpha is accepted and fails" {
  set_time_limit(120s)
  (alpha, one_in) =
    each((scoring.Alpha(0.5), 2), (scoring.Alpha(0.05), 20), (scoring.Alpha(0.01), 100))
  (bad_direction, sides, worst) =
    each((Direction.increase, 1, 1.0), (Direction.decrease, 1, -1.0), (Direction.either, 2, 1.0))
  for count in 1..=200 {
    // The canary's one sample is the worst of all in just one split for each sample.
    var submission = Submission { ..plan(count, 10), thresholds: Thresholds { alpha } }
    edit last = submission.metrics[count - 1]
    last.bad_direction = bad_direction
    last.baseline = List.filled(sides * count * one_in - 1, Sample(0.0))
    last.canary = [Sample(worst)]
    comparisons = submission.uploads().map(upload => scoring.compare(upload.metric, upload.samples))
    expect scoring.judge(comparisons, submission.thresholds).verdict is :fail
  }
}

test "more metrics need more samples, and ten on each side are enough for any plan" {
  expect refused_field(plan(1, 2)) == "metrics[0]" and refused_field(plan(1, 3)) is none
  expect refused_field(plan(13, 5)) == "metrics[0]" and refused_field(plan(12, 5)) is none
  expect refused_field(plan(200, 10, :either)) is none
}

test "a stricter alpha needs more samples, and a looser one fewer" {
  // With 2, 3, 4 and 5 samples a side, the worst canary is 1 split of 6, 20, 70 and 252.
  (thresholds, enough) = each(
    (Thresholds { alpha: 0.2 }, 2),
    (Thresholds { alpha: 0.049999 }, 4),
    (Thresholds { alpha: 0.01 }, 5),
    (Thresholds { alpha: 0.000001 }, 12),
  )

  expect refused_field(Submission { ..plan(1, enough), thresholds }) is none
  expect refused_field(Submission { ..plan(1, enough - 1), thresholds }) == "metrics[0]"
}

test "a metric that's bad in either direction needs more samples" {
  expect refused_field(plan(1, 3, each(:increase, :decrease))) is none
  expect refused_field(plan(1, 3, :either)) == "metrics[0]"
}

test "a plan is refused if it has no weight, a repeated name or too many samples" {
  var weightless = plan(1, 10), repeated = plan(2, 10)
  weightless.metrics[0].weight = 0
  repeated.metrics[1].name = "metric 0"
  expect refused_field(weightless) == "metrics"
  expect refused_field(repeated) == "metrics[1].name"
  expect refused_field(plan(2, 250_001)) == "metrics" and refused_field(plan(2, 250_000)) is none
}

test "a plan is accepted just if an entry's test could fail the worst canary by itself" {
  (count, size, at) = (each(1, 3), each(2..=12), each(Percent(50), Percent(80), Percent(100)))
  var submission = plan(count, 10)
  edit last = submission.metrics[count - 1]
  last.baseline = side_of(span(0, size - 1))
  last.canary = List.filled(each(2, 3, 6), Sample(100.0))

  // The metric's own tolerance leaves the rank-sum test nothing to find.
  last.tolerance = 1000.0
  last.percentiles = [Entry { at, tolerance: 0.0 }, Entry { at: 99, limit: 1000.0 }]
  samples = Samples { baseline: last.baseline, canary: last.canary }
  metric = Metric {
    name: "m",
    weight: 1,
    bad_direction: :increase,
    tolerance: 1000.0,
    critical: true,
  }

  steady = scoring.compare(metric, samples)
  by_entry = scoring.compare(metric, samples, last.percentiles)
  report = scoring.judge(List.filled(count - 1, steady) + [by_entry], Thresholds {})
  expect (refused_field(submission) is none) == (report.verdict is :fail)
}

test "glitches count toward an upload's million samples" {
  var submission = plan(1, 10)
  submission.metrics[0].valid_range = ValidRange { min: 0.0 }
  submission.metrics[0].canary.grow_by(499_990, Sample(1.0))
  submission.metrics[0].canary.grow_by(499_990, Sample(-1.0))
  expect refused_field(submission) is none
  submission.metrics[0].baseline.push(-1.0)
  expect refused_field(submission) == "metrics"
}

test "glitches never make up for too few valid samples, whatever the metric's tests" {
  var submission = plan(each(1, 13), each(2..=6), each(:increase, :decrease))
  edit first = submission.metrics[0]
  if each(false, true) { first.percentiles = [Entry { at: 100, tolerance: 0.0 }] }
  without = refused_field(submission)

  edit padded = submission.metrics[0]
  padded.valid_range = ValidRange { min: 0.0 }
  padded.baseline.grow_by(padded.baseline.size, Sample(-1.0))
  padded.canary.grow_by(padded.canary.size, Sample(-1.0))
  expect refused_field(submission) == without
}

test "a plan is refused just if a side of some metric has more glitches than valid samples" {
  (at, baseline_glitches, canary_glitches) =
    (each(0, 2), each(0, 9, 10, 11, 500), each(0, 9, 10, 11, 500))
  var submission = plan(3, 10)
  edit glitchy = submission.metrics[at]
  glitchy.valid_range = ValidRange { min: 0.0, max: 100.0 }
  glitchy.baseline.append(List.filled_by(baseline_glitches, i => Sample([-1.0, 101.0][i % 2])))
  glitchy.canary.append(List.filled_by(canary_glitches, i => Sample([101.0, -1.0][i % 2])))
  if baseline_glitches > 10 {
    expect refused_field(submission) == "metrics[{at}].baseline"
  } else if canary_glitches > 10 {
    expect refused_field(submission) == "metrics[{at}].canary"
  } else {
    expect refused_field(submission) is none
  }
}
