// What a metric's tolerance forgives, and what it mustn't hide.
import server/scenarios
import ../numbers { times }
import ./plans { plan_of, PlanMetric }
import ./replies { full_pass, outcome, vetoed }
import ./steps { with_team }

with scenarios

// Returns a metric whose baseline is always at `usual`, and whose canary is sometimes at `odd`.
fn burst(size: Int, usual: F64, odd_count: Int, odd: F64) -> PlanMetric {
  canary = times(odd_count, odd) + times(size - odd_count, usual)
  PlanMetric { baseline: times(size, usual), canary }
}

test "a tolerance forgives errors of its own size, and doesn't hide a burst of larger ones" {
  with_team(team => {
    for (bad_direction, metric, p_value, expected, medians) in [
      ("increase", burst(60, 0.0, 24, 0.5), "0.000000003316", vetoed, ("0", "0")),
      ("decrease", burst(10, 1.0, 5, 0.5), "0.016253869969", vetoed, ("1", "0.75")),
      ("either", burst(10, 1.0, 5, 0.5), "0.032507739938", vetoed, ("1", "0.75")),
      ("increase", burst(10, 0.0, 5, 0.001), "1.000000000000", full_pass, ("0", "0.0005")),
      ("increase", burst(10, 0.0, 5, 0.0011), "0.016253869969", vetoed, ("0", "0.00055")),
    ] {
      result = team.score(plan_of([PlanMetric { ..metric, bad_direction, tolerance: 0.001 }]))
      expect outcome(result) == expected
      expect result.json_at("metrics.0.p_value") == p_value
      expect result.json_at("metrics.0.baseline.median") == medians.0
      expect result.json_at("metrics.0.canary.median") == medians.1
    }
  })
}

test "a tolerance stops at the baseline's best sample, and leaves the median alone" {
  with_team(team => {
    // The canary is tested as 9, 10, 12, 14 and 15.
    metric = PlanMetric {
      tolerance: 2.0,
      baseline: [10.0, 11.0, 12.0, 13.0],
      canary: [9.0, 11.0, 14.0, 16.0, 17.0],
    }

    result = team.score(plan_of([metric]))
    expect result.json_at("metrics.0.p_value") == "0.428571428571"
    expect result.json_at("metrics.0.canary") == `{"count":5,"median":14,"glitches":0}`
    expect outcome(result) == full_pass
  })
}

test "a tiny tolerance doesn't hide errors where the baseline has some too" {
  with_team(team => {
    bursting = PlanMetric {
      baseline: times(36, 0.0) + times(24, 1.0),
      canary: times(27, 0.0) + times(18, 1.0) + times(15, 500.0),
    }

    constant = PlanMetric { baseline: times(33, 0.0) + times(27, 1.0), canary: times(60, 1.0) }
    after_a_dip = PlanMetric { ..burst(60, 0.0, 24, 0.5), baseline: [-1.0] + times(59, 0.0) }
    successes = PlanMetric { ..burst(60, 0.999, 24, 0.5), baseline: [1.0] + times(59, 0.999) }
    for (bad_direction, tolerance, metric, p_value, expected) in [
      ("increase", 0.001, bursting, "0.003970880929", vetoed),
      ("increase", 0.001, constant, "0.000000000000", vetoed),
      ("increase", 1.0, constant, "1.000000000000", full_pass),
      ("increase", 0.001, after_a_dip, "0.000000002072", vetoed),
      ("decrease", 0.0001, successes, "0.000000002072", vetoed),
      ("either", 0.0001, successes, "0.000000004145", vetoed),
      ("decrease", 0.001, successes, "0.976800619722", full_pass),
    ] {
      result = team.score(plan_of([PlanMetric { ..metric, bad_direction, tolerance }]))
      expect outcome(result) == expected and result.json_at("metrics.0.p_value") == p_value
    }
  })
}

test "a tolerance stops at the best value that it reaches, if the baseline repeats it" {
  with_team(team => {
    // The canary is tested as 9, 10, 20, 20, 27, 30, 40 and 41.
    stopped = PlanMetric {
      baseline: [10.0, 20.0, 20.0, 30.0, 40.0, 40.0],
      canary: [9.0, 12.0, 20.0, 23.0, 30.0, 33.0, 43.0, 44.0],
    }

    // It's tested as 17, 19, 20 and 28, since the best value that the 20 passes is the single 19.
    passed = PlanMetric {
      baseline: [10.0, 19.0, 20.0, 20.0, 30.0],
      canary: [20.0, 22.0, 23.0, 31.0],
    }

    for (metric, p_value) in [(stopped, "0.617715617715"), (passed, "0.587301587301")] {
      result = team.score(plan_of([PlanMetric { ..metric, tolerance: 3.0 }]))
      expect result.json_at("metrics.0.p_value") == p_value
    }
  })
}

// README.md warns of this.
test "a metric whose tolerance is wider than its range is accepted, and passes at its worst" {
  with_team(team => {
    metric = PlanMetric {
      tolerance: 5.0,
      valid_range: `{"min":0,"max":1}`,
      baseline: times(60, 0.0),
      canary: times(60, 1.0),
    }

    result = team.score(plan_of([metric]))
    expect result.json_at("metrics.0.p_value") == "1.000000000000" and outcome(result) == full_pass
  })
}
