// These tests run the real server on a simulated network, disk and clock.
import json
import tasks
import server/access_test { Customer }
import server/request_search
import server/scenarios { TestClient, anonymous, as_user, kill, start, stored_rows, wait }

fn with_server(scenario: fn()) { scenarios.run(main, scenario) }

fn sign_up(name: Str) -> TestClient {
  as_user(name).with_login(anonymous().post("/join", "name={name}&password={name}+password", :form))
}

fn log_in(name: Str) -> TestClient {
  as_user(name)
    .with_login(anonymous().post("/login", "name={name}&password={name}+password", :form))
}

test "a team is created once for each idempotency key, even after a crash" with scenarios {
  with_server(() => {
    ann = sign_up("ann").with_header("idempotency-key", "k")
    id = ann.post("/teams", `{"name":"Checkout"}`).text_at("id")
    kill()
    start([])
    expect ann.post("/teams", `{"name":"Checkout"}`).text_at("id") == id
  })
}

// Returns the new team's path.
fn new_team(founder: TestClient, name: Str = "Checkout") -> Text {
  id = founder.post("/teams", json.object().put("name", name).finish()).text_at("id")
  "/teams/{id}"
}

fn id_of(name: Str) -> Text {
  anonymous().post("/login", "name={name}&password={name}+password", :form).text_at("id")
}

fn naming(id: Str) -> Text { json.object().put("id", id).finish() }

// Returns the new member's path.
fn add_member(by: TestClient, team: Str, name: Str) -> Text {
  id = id_of(name)
  expect by.post("{team}/members", naming(id)).status() == 201
  "{team}/members/{id}"
}

test "someone sees a team only while they're a member" with scenarios {
  with_server(() => {
    (ann, bo) = (sign_up("ann"), sign_up("bo"))
    team = new_team(ann)
    expect bo.get("{team}/members").status() == 404
    expect bo.post("{team}/members", naming(id_of("bo"))).status() == 404
    expect ann.post("{team}/members", naming("bo")).status() == 404

    seat = add_member(ann, team, "bo")
    expect ann.post("{team}/members", naming(id_of("bo"))).status() == 409
    expect bo.get("/teams").text_at("teams.0.name") == "Checkout"
    expect bo.get("{team}/members").text_at("members.1.name") == "bo"

    expect ann.delete(seat).status() == 204
    expect bo.get("{team}/members").status() == 404
    expect bo.get("/teams").int_at("teams.size") == 0
  })
}

test "when its two members leave at once, a team keeps one of them" with scenarios {
  with_server(() => {
    (ann, bo) = (sign_up("ann"), sign_up("bo"))
    team = new_team(ann)
    bo_seat = add_member(ann, team, "bo")
    ann_seat = "{team}/members/{id_of("ann")}"
    statuses = simulate(only: [], () => {
      tasks.all(() => ann.delete(ann_seat).status(), () => bo.delete(bo_seat).status())
    })

    expect statuses is (204, 409) | (409, 204)
  })
}

test "a deleted account leaves its teams, and one that it was alone in is deleted" with scenarios {
  with_server(() => {
    (ann, bo) = (sign_up("ann"), sign_up("bo"))
    (_, team) = (new_team(ann), new_team(ann))
    _ = add_member(ann, team, "bo")
    expect ann.delete("/me").status() == 204
    wait(1m)
    expect stored_rows("teams").size == 1
    expect bo.get("{team}/members").int_at("members.size") == 1
  })
}

// Returns a metric whose baseline is 0 to 19, and whose canary is `shift` higher.
fn metric(name: Str, weight: Int, shift: Int, critical: Bool = false) -> Text {
  json.object()
    .put("name", name)
    .put("weight", weight)
    .put("bad_direction", "increase")
    .put("tolerance", 1)
    .put("critical", critical)
    .put("baseline", List.filled_by(20, i => i))
    .put("canary", List.filled_by(20, i => i + shift))
    .finish()
}

fn plan(metrics: [Text], release: Str = "v1") -> Text {
  "\{\"release\":\"{release}\",\"metrics\":[{metrics.join(",")}]}"
}

// Memory regresses, and has a fifth of the weight.
fn marginal_plan(release: Str = "v1") -> Text {
  plan(
    [metric("latency", 5, 0, critical: true), metric("memory", 2, 30), metric("cpu", 3, 3)],
    release,
  )
}

// Returns the new analysis's path.
fn submit(client: TestClient, team: Str, body: Str) -> Text {
  reply = client.post("{team}/analyses", body)
  expect reply.status() == 202 and reply.text_at("status") == "pending"
  "{team}/analyses/{reply.text_at("id")}"
}

test "a team's analyses are listed newest first, until they're deleted" with scenarios {
  with_server(() => {
    ann = sign_up("ann")
    team = new_team(ann)
    paths = ["v1", "v2", "v3"].map(release => submit(ann, team, marginal_plan(release)))
    page = ann.get("{team}/analyses?limit=2")
    expect page.int_at("analyses.size") == 2 and page.text_at("analyses.0.release") == "v3"
    expect ann.get("{team}/analyses?from={page.text_at("next")}").text_at("analyses.0.release")
      == "v1"

    expect ann.delete(paths[0]).status() == 204
    expect ann.get(paths[0]).status() == 404 and ann.get(paths[1]).text_at("release") == "v2"
    expect ann.delete(team).status() == 204
    expect stored_rows("analyses").is_empty() and stored_rows("uploads").is_empty()
  })
}

test "a bad upload is refused with the field that's wrong" with scenarios {
  with_server(() => {
    ann = sign_up("ann")
    team = new_team(ann)
    for (good, bad, field) in [
      (`"critical":true,`, "", "metrics[0].critical"),
      (`"weight":2`, `"weight":-2`, "metrics[1].weight"),
      (`"tolerance":1`, `"tolerance":-1`, "metrics[0].tolerance"),
      (`"increase"`, `"up"`, "metrics[0].bad_direction"),
      ("[30,", "[1e19,", "metrics[1].canary[0]"),
      (`"cpu"`, `"memory"`, "metrics[2].name"),
      (`"v1"`, `"v1","thresholds":{"alpha":0}`, "thresholds.alpha"),
      (`"v1"`, `"v1","thresholds":{"pass_score":50}`, "thresholds"),
    ] {
      reply = ann.post("{team}/analyses", marginal_plan().replace(good, bad))
      expect reply.status() == 400 and reply.text_at("field") == field
    }

    expect stored_rows("analyses").is_empty()
  })
}

// Creates one customer, which is a team. The next two tests find each route by themselves.
fn set_up_customer(name: Str) -> Customer {
  (founder, spare) = (sign_up(name), sign_up("{name}_spare"))
  team = new_team(founder, name)
  seat = add_member(founder, team, "{name}_spare")
  _ = submit(founder, team, marginal_plan(name))
  Customer {
    people: [founder, log_in(name)],
    leavers: [(spare, founder.new_request("DELETE", seat, ""))],
  }
}

test "each route keeps teams apart" with scenarios {
  set_time_limit(5m)

  // Anyone may be added to a team that they've given their account's id to.
  access_test.run(with_server, set_up_customer, [:shared_input("POST /teams/:team/members", "id")])
}

// This sends thousands of generated requests, and fails if one breaks a rule in state.stet, causes
// a panic or gets a 500.
test "no sequence of requests breaks a rule" (seed: request_search.Seed) with scenarios {
  request_search.run(with_server, seed, set_up_customer)
}
