// Watching an analysis finish, by its server-sent events.
import server/scenarios { set_disk_fault }
import ../main { with_server }
import ./plans { long_plan, marginal_plan }
import ./steps { add_member, finished, new_pipeline, new_team, sign_up, submit }

with scenarios

test "a watcher sees each metric as it's compared, and then the verdict" {
  with_server(() => {
    ann = sign_up("ann")
    team = new_team(ann)
    watcher = each(ann, new_pipeline(ann, team).0)
    set_disk_fault(:slow(1s))
    path = submit(ann, team, marginal_plan())
    live = watcher.stream("{path}/events")

    for compared in 0..3 {
      expect live.next(5s).header("event") == "changed"
      so_far = watcher.get(path)
      expect so_far.json_at("verdict") == "null" and so_far.int_at("metrics.size") == compared
      if compared > 0 {
        expect so_far.text_at("metrics.0.name") == "latency"
        expect so_far.json_at("metrics.0.passed") == "null"
      }
    }

    expect live.next(5s).header("event") == "changed"
    expect watcher.get(path).text_at("verdict") == "marginal"
    expect live.read_for(1m).is_empty()
  })
}

test "a watcher who comes after the verdict is told at once, and an outsider is refused" {
  with_server(() => {
    ann = sign_up("ann")
    team = new_team(ann)
    path = submit(ann, team, marginal_plan())
    _ = finished(ann, path)
    expect ann.stream("{path}/events").next(1s).header("event") == "changed"
    expect ann.get("{team}/analyses/unknown/events").status() == 404

    // An event holds no data, so the access test couldn't tell if an outsider were sent one.
    bo = sign_up("bo")
    expect each(bo, new_pipeline(bo, new_team(bo)).0).get("{path}/events").status() == 404
  })
}

test "a watcher is cut off before the verdict if they leave the team" {
  with_server(() => {
    (ann, bo) = (sign_up("ann"), sign_up("bo"))
    team = new_team(ann)
    seat = add_member(ann, team, "bo")
    watcher = each(bo, new_pipeline(bo, team).0)
    set_disk_fault(:slow(1s))
    path = submit(ann, team, long_plan(20))
    live = watcher.stream("{path}/events")
    expect ann.delete(seat).status() == 204
    expect live.read_for(1m).size <= 2
    _ = live.wait_for_close(1s)
    expect ann.get(path).text_at("status") == "pending"
    _ = finished(ann, path)
  })
}
