// Scores analyses in the background. A saved job sees that each one is finished, whatever fails,
// and the work queue gives teams turns on the workers.
import cores
import error
import runtime
import tasks
import server/http
import server/jobs { Queue }
import server/private_rows { Private }
import server/rules
import server/saved_state { Operator }
import server/work_queue
import ./access
import ./scoring { Comparison }
import ./state { database, background_user, AnalysisId, Scorings, State }

// The most saved jobs that are handed to the work queue at a time.
const queue_size = 512

pub locked port Work = work_queue.Queue<AnalysisId, ()>

pub fn new_queue() -> work_queue.Queue<AnalysisId, ()> { work_queue.new(queue_size, reserve: 0) }

pub fn start(edit router: http.Router<Text>, count: Int) {
  options = jobs.Options {
    waits: jobs.doubling(1s, 1m),
    give_up: :not_ever,
    max_concurrent: queue_size,
    max_concurrent_per_owner: 2 * count,  // Enough to keep every worker busy.
    try_timeout: 1h,
  }

  router.background(() => {
    Scorings {}.run(
      database,
      :exact,
      job => wait_for_worker(job.value),
      (state, _, which, _) => check_finished(state, which),
      options,
    )
  })

  database.background(edit router, operator => {
    tasks.each_index(count, _ => work_queue.worker(Work, which => score(operator, which)))
  })
}

fn wait_for_worker(which: AnalysisId) {
  // The queue takes turns between tenants, which are numbers above 0. An id ends in random hex.
  digits = which.team.last_bytes(15).parse_digits(16) else panic("a team's id is in hex")
  runtime.set_tenant(Int(digits) + 1)
  work_queue.call(Work, which, key: which.id)
}

// This runs in the change that removes a job. If it fails, the job stays and is tried again.
fn check_finished(state: State, which: AnalysisId) {
  claim succeeds == (state.uploads.count_under((which.team, which.id)) == 0)

  if state.uploads.count_under((which.team, which.id)) > 0 {
    fail error.other("scoring stopped before the verdict")
  }
}

// Each metric is saved as it's compared, so watchers see it, and a restart goes on from the next.
fn score(operator: Operator, which: AnalysisId) {
  loop {
    pending = database.state().uploads.all().under((which.team, which.id)).limit(1).to_list()
    [((_, _, position), stored)] = pending else return
    upload = access.background_viewer_for(operator, which.team).open(stored)
    comparison = cores.compute(() => scoring.compare(upload.metric, upload.samples, upload.entries))
      else fail error.unavailable("the comparison was interrupted")
    save(operator, which, position, comparison)
  }
}

fn save(operator: Operator, which: AnalysisId, position: Int, comparison: Comparison) {
  AnalysisId { team, id } = which
  database.change(rules.no_caller(), (state, tx) => {
    tx.act_for(operator, background_user)
    if not state.uploads.has((team, id, position)) { return }  // It was deleted meanwhile.

    var analysis = access.background_viewer_for(operator, team).open(state.analyses.get((team, id)))
    if position != analysis.comparisons.size { panic("metrics are compared in the plan's order") }
    analysis.record(comparison)
    state.analyses.put((team, id), Private(team, analysis))
    state.uploads.remove((team, id, position))
    tx.allow_when_full()  // This frees the samples.
  })
}
