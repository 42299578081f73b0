// What clients are told about an analysis. These types are apart from the stored ones, so that a
// field added there isn't sent by accident.
import format
import json { Json }
import ./analysis { Analysis }
import ./measurements { Direction }
import ./percentiles { Entry, Percent, Reading }
import ./probability { Probability }
import ./scoring { Comparison, Finding, Metric, Score, Summary, Thresholds, Verdict, Weight }

pub type Status = pending | finished

pub data Overview {
  id: Text,
  release: Text,
  submitted_at: Moment,
  thresholds: Thresholds,
  status: Status,
  metrics_total: Int,
  metrics_compared: Int,
  verdict: Verdict?,
  score: Score?,
}

pub Overview is Json { writes_null = true }

pub fn overview(id: Str, analysis: Analysis) -> Overview {
  claim result.verdict == analysis.report?.verdict and result.score == analysis.report?.score
  claim (result.status is :finished) == (result.verdict is not none)
  claim result.thresholds == analysis.thresholds

  Overview {
    id,
    release: analysis.release,
    submitted_at: analysis.submitted_at,
    thresholds: analysis.thresholds,
    status: if analysis.report is none { :pending } else { :finished },
    metrics_total: analysis.metric_count,
    metrics_compared: analysis.comparisons.size,
    verdict: analysis.report?.verdict,
    score: analysis.report?.score,
  }
}

pub data PercentileView {
  at: Percent,
  tolerance: F64?,
  limit: F64?,
  baseline: F64,
  canary: F64,
  worse_count: Int?,
  p_value: Probability?,
  past_limit: Bool?,
}

pub PercentileView is Json { writes_null = true }

spec fn shows_reading(view: PercentileView, reading: Reading) -> Bool {
  view.at == reading.entry.at
    and identical(view.tolerance, reading.entry.tolerance)
    and identical(view.limit, reading.entry.limit)
    and identical(view.baseline, reading.baseline)
    and identical(view.canary, reading.canary)
    and view.worse_count == reading.worse_count
    and view.p_value == reading.p_value
    and view.past_limit == reading.past_limit
}

fn measured(reading: Reading) -> PercentileView {
  Reading { entry, baseline, canary, worse_count, p_value, past_limit } = reading
  Entry { at, tolerance, limit } = entry
  PercentileView { at, tolerance, limit, baseline, canary, worse_count, p_value, past_limit }
}

pub data RangeView { min: F64?, max: F64? }
pub RangeView is Json { writes_null = true }

// The last two are none until the analysis has finished, since they depend on every metric.
pub data MetricView {
  name: Text,
  weight: Weight,
  bad_direction: Direction,
  tolerance: F64,
  critical: Bool,
  valid_range: RangeView?,
  baseline: Summary,
  canary: Summary,
  whole_p_value: Probability,
  percentiles: List<PercentileView>,
  p_value: Probability,
  adjusted_p_value: Probability? = none,
  passed: Bool? = none,
}

pub MetricView is Json { writes_null = true }

spec fn shows(view: MetricView, comparison: Comparison) -> Bool {
  view.name == comparison.metric.name
    and view.weight == comparison.metric.weight
    and view.bad_direction == comparison.metric.bad_direction
    and identical(view.tolerance, comparison.metric.tolerance)
    and view.critical == comparison.metric.critical
    and (view.valid_range is none) == (comparison.metric.valid_range is none)
    and identical(view.valid_range?.min, comparison.metric.valid_range?.min)
    and identical(view.valid_range?.max, comparison.metric.valid_range?.max)
    and identical(view.baseline, comparison.baseline)
    and identical(view.canary, comparison.canary)
    and view.whole_p_value == (comparison.whole_p_value else comparison.p_value)
    and view.percentiles.size == comparison.readings.size
    and every at, reading in comparison.readings { shows_reading(view.percentiles[at], reading) }
    and view.p_value == comparison.p_value
}

fn compared(comparison: Comparison) -> MetricView {
  Comparison { metric, baseline, canary, p_value, whole_p_value, readings } = comparison
  Metric { name, weight, bad_direction, tolerance, critical, valid_range } = metric
  MetricView {
    name,
    weight,
    bad_direction,
    tolerance,
    critical,
    valid_range: valid_range.map(range => RangeView { min: range.min, max: range.max }),
    baseline,
    canary,
    whole_p_value: whole_p_value else p_value,
    percentiles: readings.map(measured),
    p_value,
  }
}

fn judged(finding: Finding) -> MetricView {
  MetricView {
    ..compared(finding.comparison),
    adjusted_p_value: finding.adjusted_p_value,
    passed: finding.passed,
  }
}

// `failed_metrics` cost the release its points, and `vetoed_by` are the critical ones among them.
pub data Details {
  overview: format.Flat<Overview>,
  vetoed_by: List<Text>,
  failed_metrics: List<Text>,
  metrics: List<MetricView>,
}

pub Details is Json

// A finished analysis shows its metrics in Holm's order, and a pending one shows those that have
// been compared, in the plan's.
pub fn details(id: Str, analysis: Analysis) -> Details {
  claim identical(result.overview.value, overview(id, analysis))
  claim if analysis.report is some(report) {
    result.metrics.size == report.findings.size and every at, finding in report.findings {
      shows(result.metrics[at], finding.comparison)
        and result.metrics[at].adjusted_p_value == finding.adjusted_p_value
        and result.metrics[at].passed
          == (finding.adjusted_p_value > analysis.thresholds.alpha
            and not finding.comparison.is_past_limit())
    }
  } else {
    result.metrics.size == analysis.comparisons.size
      and every at, comparison in analysis.comparisons {
        shows(result.metrics[at], comparison) and result.metrics[at].passed is none
      }
  }

  // No metric is shown as passed beside a limit that it's shown to be past.
  claim every metric in result.metrics {
    if metric.percentiles.any(it => it.past_limit == true) { metric.passed != true }
  }

  // The two lists name exactly the metrics that failed, and the critical ones among them.
  claim if analysis.report is some(report) {
    result.failed_metrics
        == report.findings.filter(it => not it.passed).map(it => it.comparison.metric.name)
      and result.vetoed_by
        == report.findings
          .filter(it => it.comparison.metric.critical and not it.passed)
          .map(it => it.comparison.metric.name)
  } else {
    result.failed_metrics.is_empty() and result.vetoed_by.is_empty()
  }

  // A release is never let through with a veto, or held back for a reason that isn't shown.
  claim if not result.vetoed_by.is_empty() { result.overview.value.verdict == Verdict.fail }
  claim if result.vetoed_by.is_empty() and result.overview.value.score is some(score) {
    (result.overview.value.verdict == Verdict.pass) == (score >= analysis.thresholds.pass_score)
      and (result.overview.value.verdict == Verdict.fail)
        == (score < analysis.thresholds.marginal_score)
  }

  head = format.Flat(overview(id, analysis))
  report = analysis.report else {
    metrics = analysis.comparisons.map(compared)
    return Details { overview: head, vetoed_by: [], failed_metrics: [], metrics }
  }

  Details {
    overview: head,
    vetoed_by: names(report.findings.filter(finding => finding.is_veto())),
    failed_metrics: names(report.findings.filter(finding => not finding.passed)),
    metrics: report.findings.map(judged),
  }
}

fn names(findings: [Finding]) -> List<Text> {
  findings.map(finding => finding.comparison.metric.name)
}
