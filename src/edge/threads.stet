// Decides how many cores a join uses: no more than it has work and open files for, and no more than
// the system will give it threads for.

import cores
import io
import tasks
import unix { Process }
import ./readers { Opened }

// The cores write one at a time, so more than this would only wait, and take memory.
const max_cores = 8

// Each core takes a few of the open files that the system allows, and the inputs come first. Call
// this before they're opened.
pub fn leave_room_for(input_count: Size) {
  cores.at_most(if has_files_to_spare(input_count) { max_cores } else { 1 })
}

fn has_files_to_spare(input_count: Size) -> Bool {
  // A shell passes on one for each <(command). Not every system lists them, and to list them takes
  // a few more.
  already_open = io.list_names("/dev/fd").size catch error {
    if error.reason is :missing { 0 } else { return false }
  }

  wanted = already_open + input_count + 8 * max_cores
  not (Process.resource_limit(:files) is :ok(limit, _) and wanted > limit)
}

locked port Helpers = cores.Crew<Int>

data Started { core_count: Int }

// Starts as many threads as the system allows, if any input needs them, and holds the program to
// those from then on. A fold that's refused a thread ends the program, but a crew is only told so,
// and the folds that come after it use the threads that it got.
pub fn start_for(inputs: [Opened]) {
  if inputs.all(input => input.is_small()) { return }

  with Helpers = cores.Crew<Int>.new() {
    // Each helper waits, or one thread could stand in for them all. Failing ends their waits.
    cores.with_threads(
      Helpers,
      () => { fail Started { core_count: start_helpers() } },
      _ => { _ = tasks.sleep(forever) },
    ) catch started {
      cores.at_most(started.core_count)
    }
  }
}

fn start_helpers() -> Int {
  wanted = cores.count()
  var core_count = 1
  while core_count < wanted and Helpers.start(core_count) { core_count += 1 }
  core_count
}
