// What a metric's valid range leaves out, and when that refuses an upload.
import server/scenarios
import ../numbers { span, times }
import ./plans { plan_of, PlanMetric }
import ./replies { full_pass, outcome, reading, sides, vetoed }
import ./steps { has_no_analysis_rows, with_team }

with scenarios

test "a glitch in the baseline doesn't hide a burst of errors, with or without a range" {
  with_team(team => {
    metric = PlanMetric {
      tolerance: 0.001,
      baseline: times(1, -1.0) + times(59, 0.0),
      canary: times(24, 0.5) + times(36, 0.0),
    }

    without = team.score(plan_of([metric]))
    expect outcome(without) == vetoed and sides(without) == "60 0 0, 60 0 0"
    expect without.json_at("metrics.0.valid_range") == "null"

    result = team.score(plan_of([PlanMetric { ..metric, valid_range: `{"min":0,"max":1}` }]))
    expect outcome(result) == vetoed and sides(result) == "59 0 1, 60 0 0"
    expect result.json_at("metrics.0.p_value") == "0.000000004145"
    expect result.json_at("metrics.0.valid_range") == `{"min":0,"max":1}`
  })
}

test "a canary's glitches don't count in its favor, and a range may have one end" {
  with_team(team => {
    metric = PlanMetric { baseline: span(1, 10), canary: span(11, 15) + times(5, -1.0) }
    expect outcome(team.score(plan_of([metric]))) == full_pass

    for valid_range in [`{"min":0}`, `{"min":0,"max":null}`] {
      result = team.score(plan_of([PlanMetric { ..metric, valid_range }]))
      expect outcome(result) == vetoed and sides(result) == "10 5.5 0, 5 13 5"
      expect result.json_at("metrics.0.p_value") == "0.000333000333"
      expect result.json_at("metrics.0.valid_range") == `{"min":0,"max":null}`
    }
  })
}

test "a canary's glitches don't count against it" {
  with_team(team => {
    metric = PlanMetric {
      bad_direction: "decrease",
      baseline: times(10, 1.0),
      canary: times(5, -1.0) + times(5, 1.0),
    }

    without = team.score(plan_of([metric]))
    expect outcome(without) == vetoed and without.json_at("metrics.0.p_value") == "0.016253869969"

    result = team.score(plan_of([PlanMetric { ..metric, valid_range: `{"min":0,"max":1}` }]))
    expect outcome(result) == full_pass and sides(result) == "10 1 0, 5 1 5"
    expect result.json_at("metrics.0.p_value") == "1.000000000000"
  })
}

test "samples past either end of a range are left out, and those at an end stay" {
  with_team(team => {
    metric = PlanMetric {
      bad_direction: "either",
      valid_range: `{"min":0.1,"max":0.8}`,
      baseline: [0.09, 0.1, 0.1, 0.2, 0.3, 0.4, 0.9],
      canary: [0.05, 0.6, 0.7, 0.8, 0.8, 0.8],
    }

    result = team.score(plan_of([metric]))
    expect outcome(result) == vetoed and sides(result) == "5 0.2 2, 5 0.8 1"
    expect result.json_at("metrics.0.p_value") == "0.007936507936"
  })
}

test "a baseline's glitches don't hide a slow tail" {
  with_team(team => {
    metric = PlanMetric {
      tolerance: 5.0,
      percentiles: `[{"at":99,"tolerance":50}]`,
      valid_range: `{"min":0,"max":60000}`,
      baseline: span(101, 200) + times(2, 99999.0),
      canary: span(101, 190) + times(10, 2000.0),
    }

    result = team.score(plan_of([metric]))
    expect reading(result, 0) == "199 2000 10 0.004829057971 null" and outcome(result) == vetoed
  })
}

test "a canary's glitches neither trip a limit nor get it under one" {
  with_team(team => {
    within = PlanMetric {
      bad_direction: "decrease",
      percentiles: `[{"at":99,"limit":0.9}]`,
      valid_range: `{"min":0,"max":1}`,
      baseline: times(60, 1.0),
      canary: times(1, -1.0) + times(59, 1.0),
    }

    healthy = team.score(plan_of([within]))
    expect reading(healthy, 0) == "1 1 null null false" and outcome(healthy) == full_pass

    past = PlanMetric {
      percentiles: `[{"at":50,"limit":800}]`,
      valid_range: `{"min":0}`,
      baseline: times(20, 900.0),
      canary: times(10, -1.0) + times(10, 900.0),
    }

    slow = team.score(plan_of([past]))
    expect reading(slow, 0) == "900 900 null null true" and outcome(slow) == vetoed
  })
}

// README.md warns of this.
test "a limit doesn't see a sample that's so slow that it leaves the range" {
  with_team(team => {
    metric = PlanMetric {
      percentiles: `[{"at":99,"limit":800}]`,
      valid_range: `{"max":1000}`,
      baseline: span(101, 200),
      canary: span(101, 190) + times(10, 2000.0),
    }

    result = team.score(plan_of([metric]))
    expect sides(result) == "100 150.5 0, 90 145.5 10"
    expect reading(result, 0) == "199 190 null null false" and outcome(result) == full_pass
  })
}

test "a metric with too few valid samples is refused" {
  with_team(team => {
    metric = PlanMetric { baseline: span(1, 3), canary: span(4, 6) }
    for (valid_range, field, reason) in [
      (`{"min":2}`, "metrics[0]", "too few samples"),
      (`{"max":5}`, "metrics[0]", "too few samples"),
      (`{"max":4}`, "metrics[0].canary", "most of its samples are glitches"),
      (`{"max":3}`, "metrics[0].canary", "most of its samples are glitches"),
      (`{"min":4}`, "metrics[0].baseline", "most of its samples are glitches"),
      (`{"min":7}`, "metrics[0].baseline", "most of its samples are glitches"),
    ] {
      refused = team.refusal(plan_of([PlanMetric { ..metric, valid_range }]))
      expect refused.contains(reason) and refused.text_at("field") == field
    }

    expect has_no_analysis_rows()
    result = team.score(plan_of([PlanMetric { ..metric, valid_range: `{"min":1,"max":6}` }]))
    expect outcome(result) == vetoed and sides(result) == "3 2 0, 3 5 0"
    expect result.json_at("metrics.0.p_value") == "0.050000000000"
  })
}

test "a percentile's test needs enough valid samples" {
  with_team(team => {
    enough = PlanMetric {
      percentiles: `[{"at":100,"tolerance":0}]`,
      valid_range: `{"min":0}`,
      baseline: span(1, 39) + [-1.0],
      canary: [100.0],
    }

    too_few = PlanMetric { ..enough, baseline: span(1, 38) + [-1.0] }
    expect team.refusal(plan_of([too_few])).contains("too few samples")

    result = team.score(plan_of([enough]))
    expect reading(result, 0) == "39 100 1 0.025000000000 null"
    expect result.json_at("metrics.0.p_value") == "0.050000000000" and outcome(result) == vetoed
  })
}

test "a side that's mostly glitches is refused, and one that's exactly half isn't" {
  with_team(team => {
    (ranged, fives) = (PlanMetric { valid_range: `{"min":0}` }, times(10, 5.0))
    for (baseline, canary, side) in [
      (span(101, 200), times(1, 150.0) + times(999, -1.0), "canary"),
      (fives, fives + times(11, -1.0), "canary"),
      (fives + times(11, -1.0), fives, "baseline"),
    ] {
      refused = team.refusal(plan_of([PlanMetric { ..ranged, baseline, canary }]))
      expect refused.text_at("field") == "metrics[0].{side}"
      expect refused.contains("most of its samples are glitches")
    }

    expect has_no_analysis_rows()
    result = team.score(plan_of([PlanMetric { ..ranged, canary: fives + times(10, -1.0) }]))
    expect outcome(result) == full_pass and sides(result) == "10 5 0, 10 5 10"
  })
}

test "a bad range, or a sample that's no glitch either, is refused with its field" {
  with_team(team => {
    for (valid_range, field) in [
      (`{}`, ""),
      (`{"min":null}`, ""),
      (`{"min":6,"max":4}`, ""),
      (`{"max":1e19}`, ".max"),
      (`{"min":-1e19}`, ".min"),
      (`{"min":"NaN"}`, ".min"),
      (`{"min":"0"}`, ".min"),
      (`{"min":0,"maximum":9}`, ".maximum"),
      ("[0,9]", ""),
      ("5", ""),
    ] {
      refused = team.refusal(plan_of([PlanMetric { valid_range }]))
      expect refused.text_at("field") == "metrics[0].valid_range{field}"
    }

    // A Plan can't hold a sample that isn't a number, so these are written out.
    for sample in ["-1e19", "null"] {
      body = `{"release":"v1","metrics":[{"name":"x","weight":1,"bad_direction":"increase",`
        + `"tolerance":0,"critical":true,"valid_range":{"min":0},"baseline":[5,5,5],`
        + `"canary":[`
        + sample
        + `,5,5,5]}]}`
      refused = team.member.post("{team.path}/analyses", body)
      expect refused.status() == 400 and refused.text_at("field") == "metrics[0].canary[0]"
    }

    expect has_no_analysis_rows()
    for valid_range in [`{"min":5,"max":5}`, "null"] {
      result = team.score(plan_of([PlanMetric { valid_range }]))
      expect outcome(result) == full_pass and result.json_at("metrics.0.valid_range") == valid_range
    }
  })
}
