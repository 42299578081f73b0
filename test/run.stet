// A check of the built server, for what a simulation can't show: real sockets and files, and
// the largest uploads. It runs in an empty folder, with the program's path in PROGRAM, a free port
// in PORT, and its address in URL.
import exec
import json { Json }
import random
import settings
import tasks
import unix
import web

data Login is Json { name: Text, password: Text }
data Joined is Json { token: Text }
data Created is Json { id: Text }
data Key is Json { key: Text }
data Result is Json { verdict: Text?, vetoed_by: List<Text> }
data Entry is Json { at: Int, tolerance: F64, limit: F64 }
data ValidRange is Json { min: F64, max: F64 }

data Metric is Json {
  name: Text,
  weight: Int = 1,
  bad_direction: Text = "either",
  tolerance: F64 = 0.0,
  critical: Bool = true,
  percentiles: List<Entry> = [],
  valid_range: ValidRange? = none,
  baseline: List<F64>,
  canary: List<F64>,
}

data Plan is Json { release: Text = "v1", metrics: List<Metric> }

const max_samples = 1_000_000

// Starts the server, and waits until it says that it's ready.
fn start() -> exec.Child {
  program = settings.program("PROGRAM") else panic("PROGRAM isn't set")
  options = exec.Start { output: :pipe, error: :inherit, overrides: exec.any_environment() }
  :started(server) = exec.start(program, options) else panic("the server didn't start")
  if Exec.stream(server, :output)?.next() is none { panic("the server didn't start") }
  server
}

fn samples(edit rng: random.Rng, count: Int, shift: F64) -> List<F64> {
  List.filled_by(count, _ => rng.float() + shift)
}

// Returns a plan with as many samples as are allowed. Only its first metric regresses.
fn largest_plan(metric_count: Int, has_percentiles: Bool, has_range: Bool) -> Plan {
  (bad_direction, entry_count) = if has_percentiles { ("increase", 5) } else { ("either", 0) }
  entries = List.filled_by(entry_count, i => Entry { at: 60 + 10 * i, tolerance: 0.05, limit: 1.0 })
  var rng = random.new(1)
  per_side = max_samples / metric_count / 2
  metrics = List.filled_by(metric_count, at => Metric {
    name: "metric {at}",
    bad_direction,
    tolerance: 0.05,
    percentiles: entries,
    valid_range: if has_range { ValidRange { min: 0.01, max: 1.1 } } else { none },
    baseline: samples(edit rng, per_side, 0.0),
    canary: samples(edit rng, per_side, if at == 0 { 0.2 } else { 0.0 }),
  })

  Plan { metrics }
}

// Returns a plan that's as large, and whose p-values take longest to estimate. Its canaries are
// small, and its baselines have a few common values and some strays. Only the first regresses.
fn lumpy_plan() -> Plan {
  var rng = random.new(1)
  metrics = List.filled_by(200, at => {
    all = List.filled_by(max_samples / 200, _ => {
      if rng.below(20) == 0 { 5.0 * rng.float() } else { F64(rng.below(5)) }
    })

    canary = all[..40].map(sample => if at == 0 { sample + 2.0 } else { sample })
    Metric { name: "metric {at}", baseline: all[40..], canary }
  })

  Plan { metrics }
}

fn wait_for_verdict(api: web.Client, team: Str, id: Str) -> Result {
  for _ in 0..600 {
    result = api.get_json<Result>("/teams/{team}/analyses/{id}")
    if result.verdict is not none { return result }
    _ = tasks.sleep(100ms)
  }

  panic("there's no verdict after a minute")
}

fn main() {
  url = settings.url("URL") else panic("URL isn't set")
  var api = web.Client { site: web.site(url) }, server = start()
  login = Login { name: "ann", password: "a long password" }
  token = api.post_json<Joined>("/join", json.encode(login)).token
  api.auth = web.bearer_from_secret(copy token, url)
  team = api.post_json<Created>("/teams", `{"name":"Checkout"}`).id
  key = api.post_json<Key>("/teams/{team}/keys", `{"label":"pipeline"}`).key
  api.auth = web.bearer_from_secret(copy key, url)

  for plan in [
    largest_plan(1, has_percentiles: false, has_range: false),
    largest_plan(200, has_percentiles: false, has_range: false),
    largest_plan(1, has_percentiles: true, has_range: false),
    largest_plan(200, has_percentiles: true, has_range: false),
    largest_plan(1, has_percentiles: true, has_range: true),
    largest_plan(200, has_percentiles: false, has_range: true),
    lumpy_plan(),
  ] {
    id = api.post_json<Created>("/teams/{team}/analyses", json.encode(plan)).id

    // Scoring has hardly begun, so this shows that the job is really on the disk.
    _ = exec.stop(server, :kill, 0s)
    server = start()
    result = wait_for_verdict(api, team, id)
    if result.verdict != "fail" or result.vetoed_by != ["metric 0"] {
      panic("the verdict is wrong")
    }
  }

  // On Windows, :term is a kill.
  stopped = exec.stop(server, :term, 10s)
  if stopped is not :exited(0) and Process.system() is not :windows {
    panic("the server didn't stop cleanly")
  }
}
