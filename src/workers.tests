import ./measurements { Samples }
import ./scoring { Metric }
import ./submission { Upload }

// The workers never stop early, so no scene would notice if this check were lost.
test "a job can't end while its analysis has a metric to compare" {
  metric = Metric { name: "m", weight: 1, bad_direction: :either, tolerance: 0.0, critical: true }
  upload = Upload { metric, samples: Samples { baseline: [1.0], canary: [1.0] } }
  var state = State {}
  state.add_uploads("red", "first", [upload])
  expect check_finished(state, AnalysisId { team: "red", id: "first" }) fails _
  expect check_finished(state, AnalysisId { team: "red", id: "second" }) succeeds
}
