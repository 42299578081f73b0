// One analysis, from its upload to its verdict.
import server/store
import ./scoring { Comparison, Report, Thresholds }
import ./submission { Release }

// The comparisons are in the plan's order. There's a report exactly when every metric has one.
pub type Analysis {
  pub readonly release: Release,
  pub readonly submitted_at: Moment,
  pub readonly thresholds: Thresholds,
  pub readonly metric_count: Size,
  pub readonly comparisons: List<Comparison> = [],
  pub readonly report: Report? = none,
}
  claim @comparisons.size <= @metric_count
  claim (@report is not none) == (@comparisons.size == @metric_count)

  // The report goes by this analysis's own thresholds.
  claim if @report is some(report) {
    every finding in report.findings {
      finding.passed
        == (finding.adjusted_p_value > @thresholds.alpha and not finding.comparison.is_past_limit())
    }
  }
  claim if @report is some(report) {
    if not report.findings.any(it => it.comparison.metric.critical and not it.passed) {
      (report.verdict is :pass) == (report.score >= @thresholds.pass_score)
        and (report.verdict is :fail) == (report.score < @thresholds.marginal_score)
    }
  }

pub Analysis is store.Row
pub Analysis is Equal

pub fn Analysis.new(
  release: Release,
  now: Moment,
  thresholds: Thresholds,
  count: Size,
) -> Analysis {
  require count > 0
  claim result.release == release and result.thresholds == thresholds
  claim result.metric_count == count and result.comparisons.is_empty()

  Analysis { release, submitted_at: now, thresholds, metric_count: count }
}

// Adds the next metric's comparison, and judges them all once the last is in.
pub fn Analysis.record(edit self, comparison: Comparison) {
  require @report is none
  claim @thresholds == old @thresholds and @metric_count == old @metric_count
  claim identical(@comparisons, old @comparisons + [comparison])
  claim if @report is some(report) { identical(report, scoring.judge(@comparisons, @thresholds)) }

  @comparisons.push(comparison)
  if @comparisons.size == @metric_count { @report = scoring.judge(@comparisons, @thresholds) }
}
