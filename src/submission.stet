// What a pipeline uploads, and the checks that it has to pass before it's saved.
import error
import json { Json }
import ./rank_sum { Direction, Sample, Samples, Tolerance }
import ./scoring { Metric, MetricName, Thresholds, Weight }

const max_samples = 1_000_000

pub type Release = Text where 1 <= it.size <= 200
type Side = List<Sample> where not it.is_empty(), "needs samples"
type NewMetrics = List<NewMetric> where 1 <= it.size <= 200, "needs 1 to 200 metrics"

// Nothing here has a default, so that a metric can't lose its veto by an oversight.
pub data NewMetric {
  name: MetricName,
  weight: Weight,
  bad_direction: Direction,
  tolerance: Tolerance,
  critical: Bool,
  baseline: Side,
  canary: Side,
}

pub data Submission {
  release: Release,
  thresholds: Thresholds = Thresholds {},
  metrics: NewMetrics,
}

pub Submission is Json

// One metric, ready to be compared.
pub data Upload { metric: Metric, samples: Samples }

spec fn is_upload_of(upload: Upload, new: NewMetric) -> Bool {
  upload.metric.name == new.name
    and upload.metric.weight == new.weight
    and upload.metric.bad_direction == new.bad_direction
    and identical(upload.metric.tolerance, new.tolerance)
    and upload.metric.critical == new.critical
    and identical(upload.samples.baseline, new.baseline)
    and identical(upload.samples.canary, new.canary)
}

// Returns the metrics in the plan's order, or fails with 400 if they can't be judged.
pub fn Submission.uploads(self) -> List<Upload> {
  claim if succeeds {
    result.size == @metrics.size and every at, new in @metrics { is_upload_of(result[at], new) }
  }

  // Without any weight there could be no score, and so no verdict.
  claim if succeeds { result.any(upload => upload.metric.weight > 0) }

  // A verdict names its metrics, so a name has to say which one is meant.
  claim if succeeds {
    every at, upload in result {
      every earlier in 0..at { result[earlier].metric.name != upload.metric.name }
    }
  }

  // The worst canary would fail each metric at this plan's own level, even at Holm's strictest
  // step.
  claim if succeeds {
    every upload in result {
      rank_sum.p_value_of_worst_canary(upload.samples, upload.metric.bad_direction) * result.size
        <= @thresholds.alpha
    }
  }

  if @metrics.all(new => new.weight == 0) { fail refusal("metrics", "no metric has any weight") }
  if @metrics.sum(new => new.baseline.size + new.canary.size) > max_samples {
    fail refusal("metrics", "there are over 1,000,000 samples in all")
  }

  var uploads = List<Upload>(), names = Set<Text>()
  for at, new in @metrics {
    NewMetric { name, weight, bad_direction, tolerance, critical, baseline, canary } = new
    if names.has(name) {
      fail refusal("metrics[{at}].name", "two metrics have the same name")
    }

    names.add(name)

    // Such a metric could pass however bad the canary was, even if it's critical.
    samples = Samples { baseline, canary }
    if rank_sum.p_value_of_worst_canary(samples, bad_direction) * @metrics.size
        > @thresholds.alpha {
      fail refusal(
        "metrics[{at}]",
        "a metric has too few samples to show even the worst regression",
      )
    }

    metric = Metric { name, weight, bad_direction, tolerance, critical }
    uploads.push(Upload { metric, samples })
  }

  uploads
}

fn refusal(field: Str, take reason: error.Sentence) -> error.Error {
  error.with_field(error.bad_request(reason), field)
}
