// Uploading, listing and deleting analyses, and the uploads that are refused.
import tasks
import server/scenarios { set_disk_fault, stored_rows, wait }
import ../main { with_server }
import ../numbers { span }
import ./plans { long_plan, marginal_plan, plan_of, Plan, PlanMetric }
import ./steps { has_no_analysis_rows, new_team, sign_up, submit, upload, with_team }

with scenarios

test "a team's analyses are listed newest first, until they're deleted" {
  with_server(() => {
    ann = sign_up("ann")
    team = new_team(ann)
    paths =
      ["v1", "v2", "v3"].map(release => submit(ann, team, Plan { ..marginal_plan(), release }))
    page = ann.get("{team}/analyses?limit=2")
    expect page.int_at("analyses.size") == 2 and page.text_at("analyses.0.release") == "v3"
    expect ann.get("{team}/analyses?from={page.text_at("next")}").text_at("analyses.0.release")
      == "v1"

    expect ann.delete(paths[0]).status() == 204
    expect ann.get(paths[0]).status() == 404 and ann.get(paths[1]).text_at("release") == "v2"
    expect ann.delete(team).status() == 204
    expect has_no_analysis_rows()
  })
}

test "a retried upload gets the first reply, even if its analysis has been deleted" {
  with_server(() => {
    ann = sign_up("ann")
    (team, retrying) = (new_team(ann), ann.with_header("idempotency-key", "k"))
    path = submit(retrying, team, marginal_plan())
    expect ann.delete(path).status() == 204
    wait(23h)
    expect submit(retrying, team, marginal_plan()) == path
    expect ann.get(path).status() == 404 and stored_rows("analyses").is_empty()
  })
}

test "a team can't have more than 50 analyses pending" {
  with_server(() => {
    ann = sign_up("ann")
    (team, other) = (new_team(ann), new_team(ann))
    set_disk_fault(:slow(100ms))
    statuses = tasks.map_index(52, _ => upload(ann, team, long_plan(20)).status())
    expect statuses.count(status => status == 202) == 50 and statuses.has(429)
    _ = submit(ann, other, marginal_plan())
  })
}

test "a bad upload is refused with the field that's wrong" {
  with_team(team => {
    (x, y, z) = (PlanMetric {}, PlanMetric { name: "y" }, PlanMetric { name: "z" })
    for (plan, field) in [
      (plan_of([PlanMetric { critical: none }, y, z]), "metrics[0].critical"),
      (plan_of([x, PlanMetric { ..y, weight: -2.0 }, z]), "metrics[1].weight"),
      (plan_of([PlanMetric { tolerance: -1.0 }, y, z]), "metrics[0].tolerance"),
      (plan_of([PlanMetric { bad_direction: "up" }, y, z]), "metrics[0].bad_direction"),
      (plan_of([x, PlanMetric { ..y, canary: [1e19] + span(1, 9) }, z]), "metrics[1].canary[0]"),
      (plan_of([x, y, y]), "metrics[2].name"),
      (Plan { thresholds: `{"alpha":0}`, metrics: [x, y, z] }, "thresholds.alpha"),
      (Plan { thresholds: `{"pass_score":50}`, metrics: [x, y, z] }, "thresholds"),
    ] {
      expect team.refusal(plan).text_at("field") == field
    }

    expect has_no_analysis_rows()
  })
}
