// Starts the real server on a simulated network, disk and clock. The tests that use it are in
// scenes/, by subject. There, plans.tests writes a plan, and steps.tests gets its verdict.
import server/scenarios

pub fn with_server(scene: fn()) { scenarios.run(main, scene) }

pub fn with_workers(count: Int, scene: fn()) {
  scenarios.run(main, settings: ["WORKERS={count}"], scene)
}
