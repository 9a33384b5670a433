// The tests in scenes/ run the real server on a simulated network, disk and clock.
import server/scenarios

pub fn with_server(scene: fn()) {
  scenarios.run(main, settings: ["MANAGER_NAME=marta", "MANAGER_PASSWORD=marta password"], scene)
}
