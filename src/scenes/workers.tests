// Scoring in the background: through faults, beside other teams, and as its analysis is deleted.
import tasks
import server/scenarios { becomes_true, checkpoint, set_disk_fault, wait }
import ../main { with_server, with_workers }
import ./plans { long_plan, marginal_plan }
import ./steps { finished, has_no_analysis_rows, new_team, sign_up, submit, upload }

with scenarios

// This runs many times, each with a different fault: a crash, a power loss, a full disk or a failed
// sync, at each write and sync in turn.
test "whatever fails, an accepted analysis gets its verdict, and a retry doesn't add another" {
  set_time_limit(5m)
  with_server(() => {
    ann = sign_up("ann")
    (team, retrying) = (new_team(ann), ann.with_header("idempotency-key", "k"))
    first = simulate(() => {
      reply = upload(retrying, team, marginal_plan())
      wait(1s)
      reply
    })

    if first.end is :status(202) { _ = finished(ann, "{team}/analyses/{first.text_at("id")}") }
    result = finished(ann, submit(retrying, team, marginal_plan()))
    expect result.json_at("score") == "80.00" and result.int_at("metrics_compared") == 3
    expect ann.get("{team}/analyses").int_at("analyses.size") == 1
  })
}

// A slow disk makes each metric take a while.
test "one team's backlog doesn't hold up another team" {
  with_workers(2, () => {
    (ann, bo) = (sign_up("ann"), sign_up("bo"))
    (busy, quiet) = (new_team(ann), new_team(bo))
    set_disk_fault(:slow(100ms))
    _ = tasks.map_index(12, _ => submit(ann, busy, long_plan(20)))
    _ = finished(bo, submit(bo, quiet, marginal_plan()))

    // Bo waited only for the two that had already started.
    expect ann.get("{busy}/analyses").body.count(`"finished"`) <= 2
    expect becomes_true(10m, () => ann.get("{busy}/analyses").body.count(`"finished"`) == 12)
  })
}

test "an analysis or its team can be deleted while it's being scored" {
  with_server(() => {
    ann = sign_up("ann")
    (team, since) = (new_team(ann), checkpoint())
    set_disk_fault(:slow(100ms))
    path = submit(ann, team, long_plan(20))
    wait(500ms)
    expect ann.delete(each(path, team)).status() == 204
    wait(1m)
    expect has_no_analysis_rows()
    expect not since.was_logged("fail")
  })
}
