// The p-values, the score and the verdict that a plan gets.
import server/scenarios { stored_rows }
import ../numbers { span, times }
import ./plans { marginal_plan, plan_of, shifted, Plan, PlanMetric }
import ./replies { full_pass, outcome, sides, vetoed }
import ./steps { with_team }

with scenarios

test "an analysis is scored in the background, and its samples aren't kept" {
  with_team(team => {
    (plan, verdict, score) = each(
      (
        plan_of([shifted("latency", 1, 0, critical: true), shifted("memory", 1, -30)]),
        "pass",
        "100.00",
      ),
      (marginal_plan(), "marginal", "80.00"),
      (plan_of([shifted("latency", 1, 0), shifted("memory", 1, 30)]), "fail", "50.00"),
      (
        plan_of([shifted("errors", 1, 30, critical: true), shifted("memory", 99, 0)]),
        "fail",
        "99.00",
      ),
      (Plan { ..marginal_plan(), thresholds: `{"pass_score":80}` }, "pass", "80.00"),
    )

    result = team.score(plan)
    expect result.text_at("verdict") == verdict and result.json_at("score") == score
    expect stored_rows("uploads").is_empty()
  })
}

test "a finished analysis shows which metrics decided it, in Holm's order" {
  with_team(team => {
    result = team.score(plan_of([
      shifted("latency", 90, 0, critical: true),
      shifted("errors", 1, 10, critical: true),
      shifted("memory", 2, 30),
      shifted("cpu", 7, 5),
    ]))

    expect outcome(result) == `"fail" 97.00 ["memory","errors"] ["errors"]`
    expect result.json_at("metrics.1.canary") == `{"count":20,"median":19.5,"glitches":0}`

    // The p-values were worked out separately, by counting the splits in whole numbers.
    for at, (name, p_value, adjusted, passed) in [
      ("memory", "0.000000000007", "0.000000000028", "false"),
      ("errors", "0.000035697191", "0.000107091573", "false"),
      ("cpu", "0.025779727791", "0.051559455582", "true"),
      ("latency", "0.698087095509", "0.698087095509", "true"),
    ] {
      expect result.text_at("metrics.{at}.name") == name
      expect result.json_at("metrics.{at}.p_value") == p_value
      expect result.json_at("metrics.{at}.adjusted_p_value") == adjusted
      expect result.json_at("metrics.{at}.passed") == passed
    }
  })
}

test "the example in README.md scores 97, and is vetoed by its error rate" {
  with_team(team => {
    latency = PlanMetric {
      name: "latency_ms",
      weight: 97.0,
      tolerance: 5.0,
      critical: false,
      baseline: [101.0, 98.0, 104.0, 99.0, 102.0, 100.0],
      canary: [103.0, 101.0, 106.0, 100.0, 104.0, 105.0],
    }

    errors = PlanMetric {
      name: "error_rate",
      weight: 3.0,
      tolerance: 0.001,
      baseline: [0.0, 0.001, 0.0, 0.0, 0.002, 0.0],
      canary: [0.02, 0.031, 0.018, 0.025, 0.04, 0.022],
    }

    result = team.score(plan_of([latency, errors]))
    expect outcome(result) == `"fail" 97.00 ["error_rate"] ["error_rate"]`
    expect result.text_at("metrics.1.name") == "latency_ms"
    expect result.json_at("metrics.1.p_value") == "0.944805194805"
    expect result.json_at("metrics.1.whole_p_value") == "0.944805194805"
    expect result.json_at("metrics.1.percentiles") == "[]"
  })
}

// Returns a plan with this metric, beside others that haven't changed and aren't critical.
fn beside_steady(metric: PlanMetric, steady_count: Int) -> Plan {
  steady = List.filled_by(steady_count, at => PlanMetric { name: "steady {at}", critical: false })
  plan_of([metric] + steady)
}

test "a metric that's exactly at alpha fails, and one that's just over it passes" {
  with_team(team => {
    plan = beside_steady(PlanMetric { baseline: span(1, 7), canary: [6.5, 8.0, 9.0] }, 2)
    result = team.score(plan)
    expect outcome(result) == `"fail" 66.66 ["x"] ["x"]`
    expect result.json_at("metrics.0.p_value") == "0.016666666666"  // That's 1/60.
    expect result.json_at("metrics.0.adjusted_p_value") == "0.049999999998"

    stricter = Plan { ..plan, thresholds: `{"alpha":0.049999}` }
    expect outcome(team.score(stricter)) == full_pass
  })
}

test "an upload is accepted if its worst canary would be exactly at alpha" {
  with_team(team => {
    enough = PlanMetric { baseline: span(1, 59), canary: [100.0] }
    expect outcome(team.score(beside_steady(enough, 2))) == `"fail" 66.66 ["x"] ["x"]`

    too_few = PlanMetric { ..enough, baseline: span(1, 58) }
    expect team.refusal(beside_steady(too_few, 2)).contains("too few samples")
  })
}

test "strays beside a few common values don't turn a small canary's verdict" {
  with_team(team => {
    (baseline, canary, steady_count, true_p_value, expected) = each(
      (
        times(1740, 0.0) + times(1200, 1.0) + span(2, 61),
        times(4, 1.0) + times(1, 100.0),
        49,
        0.000317290,
        `"fail" 98.00 ["x"] ["x"]`,
      ),
      (
        times(314, 1000.0) + times(685, 2000.0) + span(1, 10) + span(1001, 1040) + span(2001, 2003),
        times(2, 1000.0) + times(10, 2000.0) + times(1, 1500.0) + times(1, 2999.0),
        0,
        0.040288,
        vetoed,
      ),
      (
        times(798, 1000.0) + times(641, 2000.0) + span(1, 20) + span(1001, 1040) + span(2001, 2010),
        times(2, 1000.0) + times(6, 2000.0),
        0,
        0.071607,
        full_pass,
      ),
    )

    result = team.score(beside_steady(PlanMetric { baseline, canary }, steady_count))
    expect outcome(result) == expected
    expect result.json_at("metrics.0.p_value").to_float() is some(shown)
      and (shown - true_p_value).abs() <= true_p_value / 10.0
  })
}

test "samples below zero are ranked and summarized like any others" {
  with_team(team => {
    metric = PlanMetric { baseline: [-9.0, -4.0, 1.0, 2.0, 3.0], canary: [-8.0, -6.0, 1.0, 5.0] }
    result = team.score(plan_of([metric]))
    expect sides(result) == "5 1 0, 4 -2.5 0" and outcome(result) == full_pass
    expect result.json_at("metrics.0.p_value") == "0.579365079365"
  })
}

// So `decrease` can't be worked out as an `increase` of the negated samples.
test "an estimated p-value is doubled for either, and isn't quite the same when it's mirrored" {
  with_team(team => {
    (baseline, canary) = (times(30, 0.0) + span(1, 30), times(15, 0.0) + span(1, 45))
    negated = PlanMetric { baseline: baseline.map(it => -it), canary: canary.map(it => -it) }
    for (metric, p_value) in [
      (PlanMetric { baseline, canary }, "0.000115702396"),
      (PlanMetric { bad_direction: "either", baseline, canary }, "0.000231404792"),
      (PlanMetric { ..negated, bad_direction: "decrease" }, "0.000115718725"),
    ] {
      result = team.score(plan_of([metric]))
      expect result.json_at("metrics.0.p_value") == p_value and outcome(result) == vetoed
    }
  })
}

// README.md warns of this.
test "a canary that moves both ways at once can pass a metric that's bad on either" {
  with_team(team => {
    metric = PlanMetric {
      bad_direction: "either",
      baseline: times(50, 100.0),
      canary: times(25, 0.0) + times(25, 200.0),
    }

    result = team.score(plan_of([metric]))
    expect result.json_at("metrics.0.p_value") == "1.000000000000" and outcome(result) == full_pass
  })
}

// README.md warns of this.
test "where samples tie, making one canary sample worse can turn a fail into a pass" {
  with_team(team => {
    baseline = times(2, 0.0) + times(8, 2.0)
    for (last, p_value, expected) in [
      (3.0, "0.030185758513", vetoed),
      (5000.0, "0.058049535603", full_pass),
    ] {
      canary = times(1, 0.0) + times(5, 2.0) + times(3, 3.0) + [last]
      result = team.score(plan_of([PlanMetric { baseline, canary }]))
      expect result.json_at("metrics.0.p_value") == p_value and outcome(result) == expected
    }
  })
}
