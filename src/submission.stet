// What a pipeline uploads, and the checks that it has to pass before it's saved.
import error
import json { Json }
import ./glitches { ValidRange }
import ./measurements { Direction, Sample, Samples, Tolerance }
import ./percentiles { Entry }
import ./rank_sum
import ./scoring { Alpha, Metric, MetricName, Thresholds, Weight }

const max_samples = 1_000_000

pub type Release = Text where 1 <= it.size <= 200
type Side = List<Sample> where not it.is_empty(), "needs samples"
type NewMetrics = List<NewMetric> where 1 <= it.size <= 200, "needs 1 to 200 metrics"
type Entries = List<Entry> where it.size <= 5, "can have at most 5 entries"

// Only the last two have defaults, so that a metric can't lose its veto by an oversight.
pub data NewMetric {
  name: MetricName,
  weight: Weight,
  bad_direction: Direction,
  tolerance: Tolerance,
  critical: Bool,
  baseline: Side,
  canary: Side,
  percentiles: Entries = [],
  valid_range: ValidRange? = none,
}

pub data Submission {
  release: Release,
  thresholds: Thresholds = Thresholds {},
  metrics: NewMetrics,
}

pub Submission is Json

// One metric, ready to be compared.
pub data Upload { metric: Metric, samples: Samples, entries: List<Entry> = [] }

spec fn is_upload_of(upload: Upload, new: NewMetric) -> Bool {
  upload.metric.name == new.name
    and upload.metric.weight == new.weight
    and upload.metric.bad_direction == new.bad_direction
    and identical(upload.metric.tolerance, new.tolerance)
    and upload.metric.critical == new.critical
    and identical(upload.metric.valid_range, new.valid_range)
    and identical(upload.samples.baseline, new.baseline)
    and identical(upload.samples.canary, new.canary)
    and identical(upload.entries, new.percentiles)
}

spec fn has_sound_entries(new: NewMetric) -> Bool {
  (new.percentiles.is_empty() or new.bad_direction is not :either)
    and every place, entry in new.percentiles {
      every earlier in 0..place { new.percentiles[earlier].at != entry.at }
    }
}

spec fn test_count(upload: Upload) -> Int {
  1 + upload.entries.count(entry => entry.tolerance is not none)
}

// Returns the metrics in the plan's order, or fails with 400 if they can't be judged.
pub fn Submission.uploads(self) -> List<Upload> {
  claim if succeeds {
    result.size == @metrics.size and every at, new in @metrics { is_upload_of(result[at], new) }
  }

  // Without any weight there could be no score, and so no verdict.
  claim if succeeds { result.any(upload => upload.metric.weight > 0) }

  // A verdict names its metrics, so a name has to say which one is meant.
  claim if succeeds {
    every at, upload in result {
      every earlier in 0..at { result[earlier].metric.name != upload.metric.name }
    }
  }

  // A percentile needs one bad direction, and a metric names each of its own once.
  claim if succeeds {
    every new in @metrics { has_sound_entries(new) }
  }

  // No verdict rests on less than half of a side's samples.
  claim if succeeds {
    every upload in result {
      glitches.leave_out(upload.samples, upload.metric.valid_range) is some(valid)
        and 2 * valid.baseline.size >= upload.samples.baseline.size
        and 2 * valid.canary.size >= upload.samples.canary.size
    }
  }

  // Each of a metric's tests would fail the worst canary at this plan's own level, even at Holm's
  // strictest step. It has only the valid samples to do it with.
  claim if succeeds {
    every upload in result {
      glitches.leave_out(upload.samples, upload.metric.valid_range) is some(valid)
        and rank_sum.p_value_of_worst_canary(valid, upload.metric.bad_direction)
            * test_count(upload) * result.size
          <= @thresholds.alpha
    }
  }

  claim if succeeds {
    every upload in result {
      glitches.leave_out(upload.samples, upload.metric.valid_range) is some(valid)
        and every entry in upload.entries {
          if entry.tolerance is not none {
            percentiles.p_value_of_worst_canary(entry.at, valid) * test_count(upload) * result.size
              <= @thresholds.alpha
          }
        }
    }
  }

  // The first check that fails gives the refusal.
  check_totals(@metrics)
  var uploads = List<Upload>(), names = Set<Text>()
  for at, new in @metrics {
    invariant every upload in uploads {
      glitches.leave_out(upload.samples, upload.metric.valid_range) is some(valid)
        and 2 * valid.baseline.size >= upload.samples.baseline.size
        and 2 * valid.canary.size >= upload.samples.canary.size
        and has_enough_samples(upload, valid, @metrics.size, @thresholds.alpha)
    }

    upload = new.upload()
    check_name(new.name, names, at)
    check_entries(new, at)
    baseline = check_glitches(new.baseline, new.valid_range, at, "baseline")
    canary = check_glitches(new.canary, new.valid_range, at, "canary")
    valid = Samples { baseline, canary }
    check_enough_samples(upload, valid, @metrics.size, @thresholds.alpha, at)
    prove identical(glitches.leave_out(upload.samples, upload.metric.valid_range), some(valid))

    names.add(new.name)
    uploads.push(upload)
  }

  uploads
}

fn NewMetric.upload(self) -> Upload {
  NewMetric { name, weight, bad_direction, tolerance, critical, valid_range, .. } = self
  Upload {
    metric: Metric { name, weight, bad_direction, tolerance, critical, valid_range },
    samples: Samples { baseline: @baseline, canary: @canary },
    entries: @percentiles,
  }
}

fn check_totals(metrics: [NewMetric]) {
  if metrics.all(new => new.weight == 0) { fail refusal("metrics", "no metric has any weight") }
  if metrics.sum(new => new.baseline.size + new.canary.size) > max_samples {
    fail refusal("metrics", "there are over 1,000,000 samples in all")
  }
}

// Here and below, `at` is the metric's position in the plan.
fn check_name(name: MetricName, earlier: Set<Text>, at: Int) {
  if earlier.has(name) {
    fail refusal("metrics[{at}].name", "two metrics have the same name")
  }
}

fn check_entries(new: NewMetric, at: Int) {
  claim succeeds == has_sound_entries(new)

  if new.bad_direction is :either and not new.percentiles.is_empty() {
    fail refusal(
      "metrics[{at}].percentiles",
      "a metric that's bad on either can't have percentiles",
    )
  }

  for place, entry in new.percentiles {
    if new.percentiles[..place].any(earlier => earlier.at == entry.at) {
      fail refusal("metrics[{at}].percentiles[{place}].at", "two percentiles are the same")
    }
  }
}

// Returns the side's valid samples. One that has all but stopped reporting is refused, since it
// could pass on the few readings that it has left.
fn check_glitches(samples: [Sample], range: ValidRange?, at: Int, side: Literal) -> List<Sample> {
  claim succeeds == (2 * samples.filter(it => glitches.is_valid(it, range)).size >= samples.size)

  valid = glitches.valid_of(samples, range)
  if samples.size - valid.size > valid.size {
    fail refusal(
      "metrics[{at}].{side}",
      "a metric's {side} can't be judged, since most of its samples are glitches",
    )
  }

  valid
}

// A test that has too few samples could pass however bad the canary was, even if its metric is
// critical.
fn check_enough_samples(upload: Upload, valid: Samples, metric_count: Size, alpha: Alpha, at: Int) {
  if not has_enough_samples(upload, valid, metric_count, alpha) {
    fail refusal("metrics[{at}]", "a metric has too few samples to show even the worst regression")
  }
}

fn has_enough_samples(upload: Upload, valid: Samples, metric_count: Size, alpha: Alpha) -> Bool {
  tests = 1 + upload.entries.count(entry => entry.tolerance is not none)
  whole = rank_sum.p_value_of_worst_canary(valid, upload.metric.bad_direction)
  whole * tests * metric_count <= alpha and upload.entries.all(entry => {
    entry.tolerance is none
      or percentiles.p_value_of_worst_canary(entry.at, valid) * tests * metric_count <= alpha
  })
}

fn refusal(field: Str, take reason: error.Sentence) -> error.Error {
  error.with_field(error.bad_request(reason), field)
}
