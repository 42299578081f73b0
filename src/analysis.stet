// One analysis, from its upload to its verdict.
import server/store
import ./scoring { Comparison, Report, Thresholds }
import ./submission { Release }

// The comparisons are in the plan's order. There's a report exactly when every metric has one.
pub type Analysis {
  pub readonly release: Release,
  pub readonly submitted_at: Moment,
  pub readonly thresholds: Thresholds,
  pub readonly metric_count: Size,
  pub readonly comparisons: List<Comparison> = [],
  pub readonly report: Report? = none,
}
  claim @comparisons.size <= @metric_count
  claim (@report is not none) == (@comparisons.size == @metric_count)

pub Analysis is store.Row
pub Analysis is Equal

pub fn Analysis.new(
  release: Release,
  now: Moment,
  thresholds: Thresholds,
  count: Size,
) -> Analysis {
  require count > 0

  Analysis { release, submitted_at: now, thresholds, metric_count: count }
}

// Adds the next metric's comparison, and judges them all once the last is in.
pub fn Analysis.record(edit self, comparison: Comparison) {
  require @report is none
  claim identical(@comparisons, old @comparisons + [comparison])
  claim if @report is some(report) { identical(report, scoring.judge(@comparisons, @thresholds)) }

  @comparisons.push(comparison)
  if @comparisons.size == @metric_count { @report = scoring.judge(@comparisons, @thresholds) }
}
