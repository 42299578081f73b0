// The tests and limits that a plan sets on a metric's percentiles.
import json
import server/scenarios { becomes_true, set_disk_fault }
import ../numbers { span, times }
import ./plans { plan_of, PlanMetric }
import ./replies { fields, full_pass, outcome, p_values, reading, vetoed }
import ./steps { finished, has_no_analysis_rows, submit, with_team }

with scenarios

test "a percentile catches a slow tail that the ordinary samples outvote" {
  with_team(team => {
    latency = PlanMetric {
      tolerance: 5.0,
      baseline: span(101, 200),
      canary: span(101, 190) + times(10, 2000.0),
    }

    without = team.score(plan_of([latency]))
    expect outcome(without) == full_pass

    watched = PlanMetric { ..latency, percentiles: `[{"at":99,"tolerance":5}]` }
    result = team.score(plan_of([watched]))
    expect outcome(result) == vetoed
    expect result.json_at("metrics.0.percentiles")
      == `[{"at":99.00,"tolerance":5,"limit":null,"baseline":199,"canary":2000,`
        + `"worse_count":10,"p_value":0.004829057971,"past_limit":null}]`
    expect p_values(result, 0)
      == "{without.json_at("metrics.0.p_value")} 0.009658115942 0.009658115942"
  })
}

test "a metric that fails by both a tolerance and a limit is named once" {
  with_team(team => {
    metric = PlanMetric {
      bad_direction: "decrease",
      tolerance: 0.001,
      percentiles: `[{"at":95,"tolerance":0.001,"limit":0.99}]`,
      baseline: times(1, 1.0) + times(59, 0.999),
      canary: times(24, 0.5) + times(36, 0.999),
    }

    result = team.score(plan_of([metric]))
    expect reading(result, 0) == "0.999 0.5 24 0.000002504094 true"
    expect result.json_at("metrics.0.p_value") == "0.000005008188"
    expect outcome(result) == vetoed
  })
}

test "a percentile that's exactly at its tolerance and its limit is within them" {
  with_team(team => {
    (odd, shown, p_value, expected) = each(
      (0.8, "0.1 0.8 0 1.000000000000 false", "1.000000000000", full_pass),
      (0.81, "0.1 0.81 5 0.016253869969 true", "0.032507739938", `"fail" 0.00 ["x"] []`),
    )

    metric = PlanMetric {
      tolerance: 1.0,
      critical: false,
      percentiles: `[{"at":100,"tolerance":0.7,"limit":0.8}]`,
      baseline: times(10, 0.1),
      canary: times(5, odd) + times(5, 0.1),
    }

    result = team.score(plan_of([metric]))
    expect reading(result, 0) == shown and outcome(result) == expected
    expect p_values(result, 0) == "1.000000000000 {p_value} {p_value}"
  })
}

test "a limit fails a metric whose baseline is as bad, but not until the analysis finishes" {
  with_team(team => {
    (critical, expected) =
      each((false, `"marginal" 80.00 ["x"] []`), (true, `"fail" 80.00 ["x"] ["x"]`))
    limited = PlanMetric {
      critical,
      percentiles: `[{"at":56,"limit":14},{"at":90,"limit":22}]`,
      baseline: span(1, 25),
      canary: span(1, 25),
    }

    steady = PlanMetric { name: "y", weight: 4.0, critical: false }
    set_disk_fault(:slow(1s))
    path = submit(team.member, team.path, plan_of([limited, steady]))
    expect becomes_true(10s, () => team.member.get(path).int_at("metrics.size") == 1)
    pending = team.member.get(path)
    expect outcome(pending) == "null null [] []" and pending.json_at("metrics.0.passed") == "null"

    result = finished(team.member, path)
    for reply in [pending, result] {
      expect reading(reply, 0) == "14 14 null null false"
      expect reading(reply, 1) == "23 23 null null true"
      expect reply.json_at("metrics.0.p_value") == reply.json_at("metrics.0.whole_p_value")
    }

    expect fields(result, "metrics.0", ["adjusted_p_value", "passed"]) == "1.000000000000 false"
    expect outcome(result) == expected
  })
}

test "a limit below zero fails a canary that falls past it" {
  with_team(team => {
    metric = PlanMetric {
      bad_direction: "decrease",
      percentiles: `[{"at":75,"limit":-5}]`,
      baseline: [-9.0, -4.0, 1.0, 2.0, 3.0],
      canary: [-8.0, -6.0, 1.0, 5.0],
    }

    result = team.score(plan_of([metric]))
    expect reading(result, 0) == "-4 -6 null null true" and outcome(result) == vetoed
  })
}

test "a metric with several tests takes one place in Holm's order" {
  with_team(team => {
    one_test = PlanMetric { name: "y", critical: false, baseline: span(1, 10), canary: span(5, 14) }
    three_tests = PlanMetric {
      critical: false,
      percentiles: `[{"at":100,"tolerance":0},{"at":50,"limit":30},{"at":90,"tolerance":12}]`,
      baseline: span(1, 10),
      canary: span(1, 3) + span(21, 27),
    }

    result = team.score(plan_of([one_test, three_tests]))
    expect reading(result, 0) == "10 27 7 0.001547987616 null"
    expect reading(result, 1) == "5 22 null null false"
    expect reading(result, 2) == "9 26 6 0.028637770897 null"
    expect p_values(result, 0) == "0.032843317673 0.004643962848 0.009287925696"
    expect p_values(result, 1) == "0.006906406287 0.006906406287 0.009287925696"
    expect outcome(result) == `"fail" 0.00 ["x","y"] []`
  })
}

test "each of a metric's tests needs enough samples, and a limit doesn't" {
  with_team(team => {
    for (top, percentiles, p_value) in [
      (39, `[{"at":100,"tolerance":0}]`, some("0.050000000000")),
      (38, `[{"at":100,"tolerance":0}]`, none),
      (39, `[{"at":95,"tolerance":0}]`, none),
      (39, `[{"at":95,"limit":500}]`, some("0.025000000000")),
      (18, `[{"at":95,"limit":1}]`, none),
    ] {
      plan = plan_of([PlanMetric { percentiles, baseline: span(1, top), canary: [100.0] }])
      if p_value is some(expected) {
        result = team.score(plan)
        expect result.json_at("metrics.0.p_value") == expected
        expect result.json_at("failed_metrics") == `["x"]`
        expect result.json_at("metrics.0.percentiles.0.past_limit")
          == if percentiles.contains("limit") { "false" } else { "null" }
      } else {
        refused = team.refusal(plan)
        expect refused.contains("too few samples") and refused.text_at("field") == "metrics[0]"
      }
    }
  })
}

test "bad percentiles are refused with the field that's wrong" {
  with_team(team => {
    metric = PlanMetric { baseline: span(1, 99), canary: span(1, 99) }
    six = List.filled_by(6, i => json.object().put("at", 90 + i).put("limit", 1).finish())
    for (entries, field) in [
      (`{"at":49.99,"limit":1}`, "[0].at"),
      (`{"at":100.01,"limit":1}`, "[0].at"),
      (`{"at":99.999,"limit":1}`, "[0].at"),
      (`{"limit":1}`, "[0].at"),
      (`{"at":99}`, "[0]"),
      (`{"at":99,"tolerance":null,"limit":null}`, "[0]"),
      (`{"at":99,"limit":1},{"at":50,"limit":1},{"at":99.00,"tolerance":1}`, "[2].at"),
      (six.join(",")[..], ""),
      (`{"at":99,"tolerance":-1}`, "[0].tolerance"),
      (`{"at":99,"limit":1e19}`, "[0].limit"),
      (`{"at":99,"limit":"NaN"}`, "[0].limit"),
      (`{"at":99,"tolerance":1,"limt":1}`, "[0].limt"),
    ] {
      refused = team.refusal(plan_of([PlanMetric { ..metric, percentiles: "[{entries}]" }]))
      expect refused.text_at("field") == "metrics[0].percentiles{field}"
    }

    either = PlanMetric { ..metric, bad_direction: "either" }
    for percentiles in [`[{"at":99,"limit":1}]`, `[{"at":99,"tolerance":1}]`] {
      refused = team.refusal(plan_of([PlanMetric { ..either, percentiles }]))
      expect refused.text_at("field") == "metrics[0].percentiles"
    }

    expect has_no_analysis_rows()
    for accepted in [
      PlanMetric { ..either, percentiles: "[]" },
      PlanMetric { ..metric, percentiles: "[{six[..5].join(",")}]" },
      PlanMetric { ..metric, percentiles: `[{"at":50,"tolerance":null,"limit":-1}]` },
    ] {
      _ = team.score(plan_of([accepted]))
    }
  })
}
