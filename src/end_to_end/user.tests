// Starts the program on the simulated machine, types into it, reads its screen and stops it.
import tasks
import extra/tui
import server/scenarios { HostProcess, becomes_true, start_command, write_file }
import ./disk

pub fn start(folder: Str = "kettle") -> HostProcess { start_command(folder, has_terminal: true) }

pub fn screen(program: HostProcess) -> Text {
  var pane = tui.Pane.new(80, 24, 0)
  _ = pane.push(program.terminal_output().bytes)
  pane.frame(0).text()
}

// Types the keys, and waits for the screen to show the text.
pub fn press(program: HostProcess, keys: Str, expected: Str) {
  program.type_text(keys)
  expect becomes_true(1s, () => screen(program).contains(expected))
}

// Types the keys, and pauses for long enough that the next ones don't come with them.
pub fn press_slowly(program: HostProcess, keys: Str) {
  program.type_text(keys)
  _ = tasks.sleep(1s)
}

// Types the keys, and returns whether the export is then said to be out of date.
pub fn warns_after(program: HostProcess, keys: Str) -> Bool {
  press_slowly(program, keys)
  screen(program).contains("EXPORT OUT OF DATE")
}

// The setup cost is selected, on the Prices screen.
pub fn open_plan() -> HostProcess {
  program = start()
  press(program, "2", "Setup of each build")
  program
}

// Germany is selected, on the Markets screen.
pub fn open_sample() -> HostProcess {
  program = open_plan()
  press(program, "1s", "9 builds")
  program
}

// The same, but the run begins with the sample in plan.json, and so has changed nothing.
pub fn open_saved_sample() -> HostProcess {
  write_file(disk.plan_file, disk.sample_json())
  program = start()
  press(program, "", "Germany, in build 1")
  program
}

// Both have the sample open with build 1 approved, and the first has lost its lock.
pub fn two_copies() -> (HostProcess, HostProcess) {
  first = open_sample()
  press(first, "y", "Build 1: approved")
  disk.remove_lock()
  (first, open_plan())
}

pub fn quit(program: HostProcess) -> Int? {
  program.type_text("q")
  program.wait_for_exit(5s)
}

pub fn restart(program: HostProcess) -> HostProcess {
  expect quit(program) == 0
  next = start()
  press(next, "", "1 Markets")
  next
}

pub table Stop | exit_code: Int {
  key_q        | 0
  ctrl_c       | 130
  terminate    | 143
  hang_up      | 129
}

pub fn stop(program: HostProcess, how: Stop) {
  match how {
    :key_q => program.type_text("q")
    :ctrl_c => program.type_text("\x03")
    :terminate => program.signal(:term)
    :hang_up => program.signal(:hup)
  }

  _ = program.wait_for_exit(10s)
}
