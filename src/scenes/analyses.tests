// Uploading, listing and deleting analyses, and the uploads that are refused.
import tasks
import server/scenarios { set_disk_fault, stored_rows, wait }
import ../main { with_server }
import ../numbers { span, times }
import ./plans { long_plan, marginal_plan, plan_of, Plan, PlanMetric }
import ./replies { full_pass, outcome }
import ./steps { has_no_analysis_rows, new_team, sign_up, submit, upload, with_team }

with scenarios

test "a team's analyses are listed newest first, until they're deleted" {
  with_server(() => {
    ann = sign_up("ann")
    team = new_team(ann)
    paths =
      ["v1", "v2", "v3"].map(release => submit(ann, team, Plan { ..marginal_plan(), release }))
    page = ann.get("{team}/analyses?limit=2")
    expect page.int_at("analyses.size") == 2 and page.text_at("analyses.0.release") == "v3"
    expect ann.get("{team}/analyses?from={page.text_at("next")}").text_at("analyses.0.release")
      == "v1"

    expect ann.delete(paths[0]).status() == 204
    expect ann.get(paths[0]).status() == 404 and ann.get(paths[1]).text_at("release") == "v2"
    expect ann.delete(team).status() == 204
    expect has_no_analysis_rows()
  })
}

test "a retried upload gets the first reply, even if its analysis has been deleted" {
  with_server(() => {
    ann = sign_up("ann")
    (team, retrying) = (new_team(ann), ann.with_header("idempotency-key", "k"))
    path = submit(retrying, team, marginal_plan())
    expect ann.delete(path).status() == 204
    wait(23h)
    expect submit(retrying, team, marginal_plan()) == path
    expect ann.get(path).status() == 404 and stored_rows("analyses").is_empty()
  })
}

test "a team can't have more than 50 analyses pending" {
  with_server(() => {
    ann = sign_up("ann")
    (team, other) = (new_team(ann), new_team(ann))
    set_disk_fault(:slow(100ms))
    statuses = tasks.map_index(52, _ => upload(ann, team, long_plan(20)).status())
    expect statuses.count(status => status == 202) == 50 and statuses.has(429)
    _ = submit(ann, other, marginal_plan())
  })
}

test "a bad upload is refused with the field that's wrong" {
  with_team(team => {
    (x, y, z) = (PlanMetric {}, PlanMetric { name: "y" }, PlanMetric { name: "z" })
    for (plan, field) in [
      (plan_of([PlanMetric { critical: none }, y, z]), "metrics[0].critical"),
      (plan_of([x, PlanMetric { ..y, weight: -2.0 }, z]), "metrics[1].weight"),
      (plan_of([PlanMetric { tolerance: -1.0 }, y, z]), "metrics[0].tolerance"),
      (plan_of([PlanMetric { bad_direction: "up" }, y, z]), "metrics[0].bad_direction"),
      (plan_of([x, PlanMetric { ..y, canary: [1e19] + span(1, 9) }, z]), "metrics[1].canary[0]"),
      (plan_of([x, y, y]), "metrics[2].name"),
      (Plan { thresholds: `{"alpha":0}`, metrics: [x, y, z] }, "thresholds.alpha"),
      (Plan { thresholds: `{"pass_score":50}`, metrics: [x, y, z] }, "thresholds"),
    ] {
      expect team.refusal(plan).text_at("field") == field
    }

    expect has_no_analysis_rows()
  })
}

test "a plan is refused for its first faulty metric: by its name, its percentiles, then glitches" {
  with_team(team => {
    first = PlanMetric {}
    var second = PlanMetric {
      percentiles: `[{"at":99,"limit":9},{"at":99,"limit":9}]`,
      valid_range: `{"min":0}`,
      canary: times(10, 5.0) + times(11, -1.0),
    }

    expect team.refusal(plan_of([first, second])).text_at("field") == "metrics[1].name"
    second.name = "y"
    expect team.refusal(plan_of([first, second])).text_at("field") == "metrics[1].percentiles[1].at"
    second.percentiles = none
    expect team.refusal(plan_of([first, second])).text_at("field") == "metrics[1].canary"

    refused = team.refusal(plan_of([PlanMetric { baseline: [5.0], canary: [5.0] }, second]))
    expect refused.text_at("field") == "metrics[0]" and refused.contains("too few samples")
  })
}

test "an upload has at most 200 metrics, and a metric's name at most 200 bytes" {
  with_team(team => {
    metrics = List.filled_by(201, at => PlanMetric { name: "metric {at}" })
    expect outcome(team.score(plan_of(metrics[..200]))) == full_pass
    expect team.refusal(plan_of(metrics)).text_at("field") == "metrics"

    name = "é".repeat(100)
    expect team.score(plan_of([PlanMetric { name }])).text_at("metrics.0.name") == name
    too_long = PlanMetric { name: "{name}x" }
    expect team.refusal(plan_of([too_long])).text_at("field") == "metrics[0].name"
  })
}
