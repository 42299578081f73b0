// The keys that a team gives its pipelines.
import server/scenarios { wait }
import ../main { with_server }
import ./plans { marginal_plan, Plan }
import ./steps { add_member, finished, new_pipeline, new_team, sign_up, submit, upload }

with scenarios

test "a key uploads samples and fetches verdicts for its team, and does nothing else" {
  with_server(() => {
    ann = sign_up("ann")
    (team, other) = (new_team(ann), new_team(ann))
    (pipeline, key) = new_pipeline(ann, team)
    path = submit(pipeline, team, marginal_plan())
    expect finished(pipeline, path).text_at("verdict") == "marginal"

    expect upload(pipeline, other, marginal_plan()).status() == 404
    expect pipeline.get(submit(ann, other, marginal_plan())).status() == 404
    expect [path, key, team].all(it => pipeline.delete(it).status() == 401)
    expect pipeline.post("{team}/keys", `{"label":"spare"}`).status() == 401
  })
}

test "a key ends when it's revoked, its creator leaves or its team is deleted" {
  with_server(() => {
    (ann, bo) = (sign_up("ann"), sign_up("bo"))
    team = new_team(ann)
    seat = add_member(ann, team, "bo")
    ((anns, _), (bos, key)) = (new_pipeline(ann, team, "anns"), new_pipeline(bo, team, "bos"))
    (by, target) = each((ann, key), (ann, seat), (bo, Text("/me")), (ann, team))
    expect by.delete(target).status() == 204
    wait(10s)
    expect bos.get("{team}/analyses").status() == 401
    expect anns.get("{team}/analyses").status() == if target == team { 401 } else { 200 }
  })
}

test "an idempotency key can't be reused for another plan, but each of a team's keys has its own" {
  with_server(() => {
    ann = sign_up("ann")
    team = new_team(ann)
    first = new_pipeline(ann, team, "first").0.with_header("idempotency-key", "k")
    second = new_pipeline(ann, team, "second").0.with_header("idempotency-key", "k")
    path = submit(first, team, marginal_plan())

    reused = upload(first, team, Plan { ..marginal_plan(), release: "v2" })
    expect reused.status() == 409 and reused.text_at("error") == "key_reused"
    expect submit(second, team, marginal_plan()) != path
  })
}
