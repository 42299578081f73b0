// Accounts, teams and their members, from joining to deleting.
import tasks
import server/scenarios { becomes_true, kill, move_clock, set_disk_fault, start, stored_rows, wait }
import ../main { with_server }
import ./plans { long_plan, marginal_plan }
import ./steps { add_member, finished, id_of, naming, new_pipeline, new_team, sign_up, submit }

with scenarios

test "a team is created once for each idempotency key, even after a crash" {
  with_server(() => {
    ann = sign_up("ann").with_header("idempotency-key", "k")
    id = ann.post("/teams", `{"name":"Checkout"}`).text_at("id")
    kill()
    start([])
    expect ann.post("/teams", `{"name":"Checkout"}`).text_at("id") == id
  })
}

test "someone sees a team only while they're a member" {
  with_server(() => {
    (ann, bo) = (sign_up("ann"), sign_up("bo"))
    team = new_team(ann)
    expect bo.get("{team}/members").status() == 404
    expect bo.post("{team}/members", naming(id_of("bo"))).status() == 404
    expect ann.post("{team}/members", naming("bo")).status() == 404

    seat = add_member(ann, team, "bo")
    expect ann.post("{team}/members", naming(id_of("bo"))).status() == 409
    expect bo.get("/teams").text_at("teams.0.name") == "Checkout"
    expect bo.get("{team}/members").text_at("members.1.name") == "bo"

    expect ann.delete(seat).status() == 204
    expect bo.get("{team}/members").status() == 404
    expect bo.get("/teams").int_at("teams.size") == 0
  })
}

test "when its two members leave at once, a team keeps one of them" {
  with_server(() => {
    (ann, bo) = (sign_up("ann"), sign_up("bo"))
    team = new_team(ann)
    bo_seat = add_member(ann, team, "bo")
    ann_seat = "{team}/members/{id_of("ann")}"
    statuses = simulate(only: [], () => {
      tasks.all(() => ann.delete(ann_seat).status(), () => bo.delete(bo_seat).status())
    })

    expect statuses is (204, 409) | (409, 204)
  })
}

test "a deleted account leaves its teams, and one that it was alone in is deleted" {
  with_server(() => {
    (ann, bo) = (sign_up("ann"), sign_up("bo"))
    (_, team) = (new_team(ann), new_team(ann))
    _ = add_member(ann, team, "bo")
    expect ann.delete("/me").status() == 204
    wait(1m)
    expect stored_rows("teams").size == 1
    expect bo.get("{team}/members").int_at("members.size") == 1
  })
}

test "the last member can't leave, however soon after the other deletes their account" {
  with_server(() => {
    (ann, bo) = (sign_up("ann"), sign_up("bo"))
    team = new_team(ann)
    seat = add_member(ann, team, "bo")
    path = submit(bo, team, marginal_plan())
    expect ann.delete("/me").status() == 204
    expect bo.delete(seat).status() == 409
    expect bo.get(path).status() == 200
    wait(1s)
    expect bo.get(path).status() == 200
  })
}

test "however its members go, a team lasts until the last of them deletes their account" {
  with_server(() => {
    names = ["ann", "bo", "cy"]
    people = names.map(sign_up)
    team = new_team(people[0])
    for name in names[1..] { _ = add_member(people[0], team, name) }
    seats = names.map(name => "{team}/members/{id_of(name)}")

    // With no pause, each in turn deletes their account or leaves.
    var is_kept = false
    for at, person in people {
      if each(true, false) {
        expect person.delete("/me").status() == 204
      } else {
        is_kept = at == 2
        expect person.delete(seats[at]).status() == if is_kept { 409 } else { 204 }
      }
    }

    wait(1m)
    expect stored_rows("teams").size == Int(is_kept)
    if is_kept {
      expect people[2].get("{team}/members").int_at("members.size") == 1
    }
  })
}

test "when two members leave as a third deletes their account, at most one is refused, and stays" {
  with_server(() => {
    (ann, bo, cy) = (sign_up("ann"), sign_up("bo"), sign_up("cy"))
    team = new_team(ann)
    (bo_seat, cy_seat) = (add_member(ann, team, "bo"), add_member(ann, team, "cy"))
    statuses = simulate(only: [], () => {
      tasks.all(
        () => ann.delete("/me").status(),
        () => bo.delete(bo_seat).status(),
        () => cy.delete(cy_seat).status(),
      )
    })

    // Both can leave only if Ann's account is still there.
    expect statuses is (204, 204, 204) | (204, 204, 409) | (204, 409, 204)
    wait(1m)
    for (person, status) in [(bo, statuses.1), (cy, statuses.2)] {
      expect person.get("{team}/analyses").status() == if status == 409 { 200 } else { 404 }
    }
  })
}

test "a team with many analyses can be deleted, and leaves nothing behind even after a crash" {
  with_server(() => {
    (ann, bo) = (sign_up("ann"), sign_up("bo"))
    (team, other) = (new_team(ann), new_team(bo))
    (pipeline, _) = new_pipeline(ann, team)
    kept = submit(bo, other, marginal_plan())
    for _ in 0..40 { _ = finished(ann, submit(ann, team, long_plan(1))) }

    // Most of these are still pending when the team goes.
    set_disk_fault(:slow(100ms))
    _ = tasks.map_index(30, _ => submit(pipeline, team, long_plan(10)))
    expect ann.delete(each(team, Text("/me"))).status() == 204
    expect becomes_true(2s, () => pipeline.get("{team}/analyses").status() == 401)
    expect ann.get("{team}/analyses").status() is 401 | 404
    if each(true, false) {
      kill()
      start([])
    }

    wait(1m)
    expect stored_rows("teams").size == 1 and stored_rows("analyses").size == 1
    expect stored_rows("uploads").is_empty() and bo.get(kept).text_at("verdict") == "marginal"
  })
}

test "an old session needs the password to create a key or delete the account" {
  with_server(() => {
    ann = sign_up("ann")
    team = new_team(ann)
    move_clock(1h)
    expect ann.post("{team}/keys", `{"label":"ci"}`).status() == 403
    expect ann.post("{team}/keys", `{"label":"ci","password":"ann password"}`).status() == 201
    expect ann.delete("/me").status() == 403
    expect ann.call("DELETE", "/me", `{"password":"ann password"}`).status() == 204
  })
}
