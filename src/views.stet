// What clients are told about an analysis. These types are apart from the stored ones, so that a
// field added there isn't sent by accident.
import json { Json }
import ./analysis { Analysis }
import ./scoring { Score, Thresholds, Verdict }

pub type Status = pending | finished

pub data Overview {
  id: Text,
  release: Text,
  submitted_at: Moment,
  thresholds: Thresholds,
  status: Status,
  metrics_total: Int,
  metrics_compared: Int,
  verdict: Verdict?,
  score: Score?,
}

pub Overview is Json { writes_null = true }

pub fn overview(id: Str, analysis: Analysis) -> Overview {
  claim result.verdict == analysis.report?.verdict and result.score == analysis.report?.score

  Overview {
    id,
    release: analysis.release,
    submitted_at: analysis.submitted_at,
    thresholds: analysis.thresholds,
    status: if analysis.report is none { :pending } else { :finished },
    metrics_total: analysis.metric_count,
    metrics_compared: analysis.comparisons.size,
    verdict: analysis.report?.verdict,
    score: analysis.report?.score,
  }
}
