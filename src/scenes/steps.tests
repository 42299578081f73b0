// The steps that scenes share: what members and pipelines do, and how a plan gets its verdict.
import json
import server/scenarios { Reply, TestClient, anonymous, as_user, becomes_true, stored_rows }
import ../main { with_server }
import ./plans { Plan }

pub fn sign_up(name: Str) -> TestClient {
  as_user(name).with_login(anonymous().post("/join", "name={name}&password={name}+password", :form))
}

pub fn log_in(name: Str) -> TestClient {
  as_user(name)
    .with_login(anonymous().post("/login", "name={name}&password={name}+password", :form))
}

pub fn id_of(name: Str) -> Text {
  anonymous().post("/login", "name={name}&password={name}+password", :form).text_at("id")
}

// Returns the new team's path.
pub fn new_team(founder: TestClient, name: Str = "Checkout") -> Text {
  id = founder.post("/teams", json.object().put("name", name).finish()).text_at("id")
  "/teams/{id}"
}

pub fn naming(id: Str) -> Text { json.object().put("id", id).finish() }

// Returns the new member's path.
pub fn add_member(by: TestClient, team: Str, name: Str) -> Text {
  id = id_of(name)
  expect by.post("{team}/members", naming(id)).status() == 201
  "{team}/members/{id}"
}

// Returns a client who uses a new key of the team's, and that key's path.
pub fn new_pipeline(by: TestClient, team: Str, name: Str = "pipeline") -> (TestClient, Text) {
  reply = by.post("{team}/keys", json.object().put("label", name).finish())
  (as_user(name).with_login(reply, token_at: "key"), "{team}/keys/{reply.text_at("id")}")
}

pub fn upload(client: TestClient, team: Str, plan: Plan) -> Reply {
  client.post("{team}/analyses", plan.as_json())
}

// Expects the upload to be accepted, and returns the new analysis's path.
pub fn submit(client: TestClient, team: Str, plan: Plan) -> Text {
  reply = upload(client, team, plan)
  expect reply.status() == 202 and reply.text_at("status") == "pending"
  "{team}/analyses/{reply.text_at("id")}"
}

// Waits for the analysis to finish, and returns it.
pub fn finished(client: TestClient, path: Str) -> Reply {
  expect becomes_true(10m, () => client.get(path).text_at("status") == "finished")
  client.get(path)
}

// A team and its one member, for a scene that's about what plans get and not about who sends them.
pub data Team { member: TestClient, path: Text }

pub fn with_team(scene: fn(Team)) {
  with_server(() => {
    ann = sign_up("ann")
    scene(Team { member: ann, path: new_team(ann) })
  })
}

// Uploads the plan, and returns its finished analysis.
pub fn Team.score(self, plan: Plan) -> Reply { finished(@member, submit(@member, @path, plan)) }

// Uploads the plan, expects 400, and returns that reply.
pub fn Team.refusal(self, plan: Plan) -> Reply {
  reply = upload(@member, @path, plan)
  expect reply.status() == 400
  reply
}

pub fn has_no_analysis_rows() -> Bool {
  stored_rows("analyses").is_empty() and stored_rows("uploads").is_empty()
}
