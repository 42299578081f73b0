// The p-values, the score and the verdict that a plan gets.
import server/scenarios { stored_rows }
import ../numbers { span, times }
import ./plans { marginal_plan, plan_of, shifted, Plan, PlanMetric }
import ./replies { full_pass, outcome, vetoed }
import ./steps { with_team }

with scenarios

test "an analysis is scored in the background, and its samples aren't kept" {
  with_team(team => {
    (plan, verdict, score) = each(
      (
        plan_of([shifted("latency", 1, 0, critical: true), shifted("memory", 1, -30)]),
        "pass",
        "100.00",
      ),
      (marginal_plan(), "marginal", "80.00"),
      (plan_of([shifted("latency", 1, 0), shifted("memory", 1, 30)]), "fail", "50.00"),
      (
        plan_of([shifted("errors", 1, 30, critical: true), shifted("memory", 99, 0)]),
        "fail",
        "99.00",
      ),
      (Plan { ..marginal_plan(), thresholds: `{"pass_score":80}` }, "pass", "80.00"),
    )

    result = team.score(plan)
    expect result.text_at("verdict") == verdict and result.json_at("score") == score
    expect stored_rows("uploads").is_empty()
  })
}

test "a finished analysis shows which metrics decided it, in Holm's order" {
  with_team(team => {
    result = team.score(plan_of([
      shifted("latency", 90, 0, critical: true),
      shifted("errors", 1, 10, critical: true),
      shifted("memory", 2, 30),
      shifted("cpu", 7, 5),
    ]))

    expect outcome(result) == `"fail" 97.00 ["memory","errors"] ["errors"]`
    expect result.json_at("metrics.1.canary") == `{"count":20,"median":19.5,"glitches":0}`

    // The p-values were worked out separately, by counting the splits in whole numbers.
    for at, (name, p_value, adjusted, passed) in [
      ("memory", "0.000000000007", "0.000000000028", "false"),
      ("errors", "0.000035697191", "0.000107091573", "false"),
      ("cpu", "0.025779727791", "0.051559455582", "true"),
      ("latency", "0.698087095509", "0.698087095509", "true"),
    ] {
      expect result.text_at("metrics.{at}.name") == name
      expect result.json_at("metrics.{at}.p_value") == p_value
      expect result.json_at("metrics.{at}.adjusted_p_value") == adjusted
      expect result.json_at("metrics.{at}.passed") == passed
    }
  })
}

test "the example in README.md scores 97, and is vetoed by its error rate" {
  with_team(team => {
    latency = PlanMetric {
      name: "latency_ms",
      weight: 97.0,
      tolerance: 5.0,
      critical: false,
      baseline: [101.0, 98.0, 104.0, 99.0, 102.0, 100.0],
      canary: [103.0, 101.0, 106.0, 100.0, 104.0, 105.0],
    }

    errors = PlanMetric {
      name: "error_rate",
      weight: 3.0,
      tolerance: 0.001,
      baseline: [0.0, 0.001, 0.0, 0.0, 0.002, 0.0],
      canary: [0.02, 0.031, 0.018, 0.025, 0.04, 0.022],
    }

    result = team.score(plan_of([latency, errors]))
    expect outcome(result) == `"fail" 97.00 ["error_rate"] ["error_rate"]`
    expect result.text_at("metrics.1.name") == "latency_ms"
    expect result.json_at("metrics.1.p_value") == "0.944805194805"
    expect result.json_at("metrics.1.whole_p_value") == "0.944805194805"
    expect result.json_at("metrics.1.percentiles") == "[]"
  })
}

// Returns a plan with this metric, beside others that haven't changed and aren't critical.
fn beside_steady(metric: PlanMetric, steady_count: Int) -> Plan {
  steady = List.filled_by(steady_count, at => PlanMetric { name: "steady {at}", critical: false })
  plan_of([metric] + steady)
}

test "a metric that's exactly at alpha fails, and one that's just over it passes" {
  with_team(team => {
    plan = beside_steady(PlanMetric { baseline: span(1, 7), canary: [6.5, 8.0, 9.0] }, 2)
    result = team.score(plan)
    expect outcome(result) == `"fail" 66.66 ["x"] ["x"]`
    expect result.json_at("metrics.0.p_value") == "0.016666666666"  // That's 1/60.
    expect result.json_at("metrics.0.adjusted_p_value") == "0.049999999998"

    stricter = Plan { ..plan, thresholds: `{"alpha":0.049999}` }
    expect outcome(team.score(stricter)) == full_pass
  })
}

test "an upload is accepted if its worst canary would be exactly at alpha" {
  with_team(team => {
    enough = PlanMetric { baseline: span(1, 59), canary: [100.0] }
    expect outcome(team.score(beside_steady(enough, 2))) == `"fail" 66.66 ["x"] ["x"]`

    too_few = PlanMetric { ..enough, baseline: span(1, 58) }
    expect team.refusal(beside_steady(too_few, 2)).contains("too few samples")
  })
}

test "strays beside a few common values don't turn a small canary's verdict" {
  with_team(team => {
    (baseline, canary, steady_count, true_p_value, expected) = each(
      (
        times(1740, 0.0) + times(1200, 1.0) + span(2, 61),
        times(4, 1.0) + times(1, 100.0),
        49,
        0.000317290,
        `"fail" 98.00 ["x"] ["x"]`,
      ),
      (
        times(314, 1000.0) + times(685, 2000.0) + span(1, 10) + span(1001, 1040) + span(2001, 2003),
        times(2, 1000.0) + times(10, 2000.0) + times(1, 1500.0) + times(1, 2999.0),
        0,
        0.040288,
        vetoed,
      ),
      (
        times(798, 1000.0) + times(641, 2000.0) + span(1, 20) + span(1001, 1040) + span(2001, 2010),
        times(2, 1000.0) + times(6, 2000.0),
        0,
        0.071607,
        full_pass,
      ),
    )

    result = team.score(beside_steady(PlanMetric { baseline, canary }, steady_count))
    expect outcome(result) == expected
    expect result.json_at("metrics.0.p_value").to_float() is some(shown)
      and (shown - true_p_value).abs() <= true_p_value / 10.0
  })
}
