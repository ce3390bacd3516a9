// The tests of the whole program are in end_to_end/. These helpers are here since they need main's
// private names.
import tasks
import server/scenarios

// Runs the scene on a new machine that has the program installed.
pub fn play(scene: fn()) { scenarios.run(main, autostart: false, scene) }

// Waits for long enough that a failed save has been tried again.
pub fn wait_for_retry() { _ = tasks.sleep(retry_interval + 1s) }
