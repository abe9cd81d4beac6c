// Starts the other cores' threads ahead of a join. A fold that's refused a thread ends the program,
// but a crew is only told so, and the folds that come after it use the threads that it got.

import cores
import tasks

locked port Helpers = cores.Crew<Int>

data Started { core_count: Int }

// Starts as many as the system allows, and holds the program to those from then on.
pub fn start() {
  with Helpers = cores.Crew<Int>.new() {
    // Each helper waits, or one thread could stand in for them all. Failing ends their waits.
    cores.with_threads(
      Helpers,
      () => { fail Started { core_count: start_helpers() } },
      _ => { _ = tasks.sleep(forever) },
    ) catch started {
      cores.at_most(started.core_count)
    }
  }
}

fn start_helpers() -> Int {
  wanted = cores.count()
  var core_count = 1
  while core_count < wanted and Helpers.start(core_count) { core_count += 1 }
  core_count
}
