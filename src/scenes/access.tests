// Searches every route for a way to reach another team's data, or to break a rule.
import server/access_test { Customer }
import server/request_search
import server/scenarios { anonymous, wait }
import server/two_worlds
import ../main { with_server }
import ../numbers { times }
import ./plans { shifted, Plan, PlanMetric }
import ./steps {
  add_member, finished, id_of, log_in, new_pipeline, new_team, sign_up, submit, upload,
}

with scenarios

// The next test tries each word of its scene in each route, so this has few.
fn tiny_plan(release: Str) -> Plan {
  ones = times(3, 1.0)
  Plan {
    release,
    metrics: [PlanMetric { name: "m", tolerance: 1.0, baseline: ones, canary: ones }],
  }
}

test "an outsider can't tell that a team has an analysis" {
  set_time_limit(5m)
  two_worlds.run(with_server, worlds => {
    (ann, bo) = (sign_up("ann"), sign_up("bo"))
    (team, own) = (new_team(ann), new_team(bo, "Search"))
    (pipeline, _) = new_pipeline(bo, own)
    secret = worlds.secretly(owner: ann, outsiders: [bo, pipeline, anonymous()], () => {
      reply = upload(ann, team, tiny_plan("secret"))
      wait(1s)
      reply
    })

    _ = bo.get("{team}/analyses/{secret.text_at("id")}/events")
    for client in [bo, pipeline, anonymous()] { _ = client.delete("{team}/members/{id_of("ann")}") }
    _ = finished(bo, submit(bo, own, tiny_plan("v1")))
    worlds.also_get(["{own}/analyses?limit=1"])
  })
}

fn plan_with_every_field(release: Str) -> Plan {
  var metrics = ["increase", "decrease", "either"].map(bad_direction => {
    PlanMetric { ..shifted(bad_direction, 1, 30), bad_direction }
  })

  metrics[0].percentiles = `[{"at":99,"tolerance":1,"limit":30}]`
  metrics[0].valid_range = `{"min":1,"max":90}`
  Plan { release, thresholds: `{"alpha":0.01,"pass_score":90,"marginal_score":60}`, metrics }
}

// Creates one customer, which is a team. The next two tests find each route by themselves.
fn set_up_customer(name: Str) -> Customer {
  (founder, spare) = (sign_up(name), sign_up("{name}_spare"))
  team = new_team(founder, name)
  seat = add_member(founder, team, "{name}_spare")
  (pipeline, _) = new_pipeline(founder, team, "{name}_pipeline")
  (old_pipeline, old_key) = new_pipeline(founder, team, "{name}_old_pipeline")

  _ = finished(founder, submit(founder, team, plan_with_every_field(name)))

  Customer {
    people: [founder, log_in(name), pipeline],
    refused: [(pipeline, "/teams/* except /teams/:team/analyses/*"), (pipeline, "DELETE /teams/*")],
    leavers: [
      (spare, founder.new_request("DELETE", seat, "")),
      (old_pipeline, founder.new_request("DELETE", old_key, "")),
    ],
  }
}

test "each route keeps teams apart" {
  set_time_limit(5m)

  // Anyone may be added to a team that they've given their account's id to.
  access_test.run(with_server, set_up_customer, [:shared_input("POST /teams/:team/members", "id")])
}

// This sends thousands of generated requests, and fails if one breaks a rule in state.stet, causes
// a panic or gets a 500.
test "no sequence of requests breaks a rule" (seed: request_search.Seed) {
  request_search.run(with_server, seed, set_up_customer)
}
