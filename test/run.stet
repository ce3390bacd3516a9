// Types into the built program, PROGRAM, on a terminal of its own, and checks what it draws.
import exec
import io
import net
import settings
import tasks
import extra/tui

// Plays the program's output on `screen`, which is a terminal emulator, until that shows `text`.
fn wait_for(terminal: net.Conn, edit screen: tui.Pane, text: Str) {
  while not screen.frame(0).text().contains(text) {
    output = tasks.limit_waits(60s, () => terminal.next()) catch _ { none }
    _ = screen.push(output else panic("it didn't show {text}, but {screen.frame(0).text()}"))
  }
}

fn start() -> exec.Child {
  program = settings.program("PROGRAM") else panic("PROGRAM isn't set")
  options = exec.Start {
    input: :terminal,
    output: :terminal,
    rows: 24,
    columns: 80,
    input_permit: exec.any_input(),
  }

  :started(child) = exec.start("{program} kettle", options) else panic("it didn't start")
  child
}

// Each step is some keys to type, and the text that has to appear after them.
fn run_session(steps: [(Str, Str)]) {
  child = start()
  terminal = Exec.stream(child, :input) else panic("it has no terminal")
  var screen = tui.Pane.new(80, 24, 0)
  wait_for(terminal, edit screen, "1 Markets")
  for (keys, expected) in steps {
    terminal.add(keys.bytes)
    wait_for(terminal, edit screen, expected)
  }

  terminal.add("q".bytes)

  // Read to the end, since it can't end while the terminal's buffer is full.
  while tasks.limit_waits(10s, () => terminal.next()) is some(output) { _ = screen.push(output) }
  if screen.frame(0).text().contains("1 Markets") { panic("it didn't put the terminal back") }
  if not exec.wait_for_end(child) is :exited(0) { panic("it didn't end cleanly") }
}

// A real window that closes also makes every print fail, which a simulated signal doesn't.
fn close_window_on_unsaved_work(last_keys: Str) {
  child = start()
  terminal = Exec.stream(child, :input) else panic("it has no terminal")
  var screen = tui.Pane.new(80, 24, 0)
  wait_for(terminal, edit screen, "1 Markets")
  io.save("kettle/plan.json", "half edited")
  terminal.add("v\x15190000\r".bytes)
  wait_for(terminal, edit screen, "NOT SAVED")
  terminal.add(last_keys.bytes)
  _ = tasks.sleep(500ms)
  Net.close(terminal)
  if not exec.wait_for_end(child) is :exited(1) { panic("it didn't exit with 1") }
  if not io.read_text("kettle/unsaved-1.json").contains("190000") { panic("the work was lost") }
  io.remove("kettle/unsaved-1.json")
}

fn close_window_on_deleted_plan() {
  saved = io.read_text("kettle/plan.json")
  child = start()
  terminal = Exec.stream(child, :input) else panic("it has no terminal")
  var screen = tui.Pane.new(80, 24, 0)
  wait_for(terminal, edit screen, "1 Markets")
  io.remove("kettle/plan.json")
  Net.close(terminal)
  _ = exec.wait_for_end(child)
  if io.read_text("kettle/plan.json") != saved { panic("another plan came back") }
}

// A market for every country in the world, any of which can share, which is the search's worst
// case. The more parts they accept, the longer it takes.
fn whole_world(accepted: Size) -> Text {
  ticks = List.filled_by(accepted, index => "\"p{49 - index}\"").join(",")
  parts = List.filled_by(50, index => "\{\"name\":\"p{index}\",\"price\":0.01}").join(",")
  markets = List
    .filled_by(250, index => """
      \{"name":"Country {index}","build":{index + 1},"volume":1000,"requirements":
      \{"plug":[{ticks}],"heater":[{ticks}],"label":[{ticks}],"language":["p{index % 50}"]}}
      """)
    .join(",")
  """
    \{"next_build":251,"markets":[{markets}],"catalog":\{"setup_cost":60000,"parts":
    \{"plug":[{parts}],"heater":[{parts}],"label":[{parts}],"language":[{parts}]}}}
    """
}

// Markets that can all share, with graded volumes and a language each.
fn graded_world(count: Size, accepted: Size) -> Text {
  ticks = List.filled_by(accepted, index => "\"p{index}\"").join(",")
  parts = List.filled_by(accepted, index => "\{\"name\":\"p{index}\",\"price\":5}").join(",")
  languages = List.filled_by(count, index => "\{\"name\":\"L{index}\",\"price\":0.2}").join(",")
  markets = List
    .filled_by(count, index => """
      \{"name":"M{index + 1}","build":{index + 1},"volume":{(index + 1) * 5000},"requirements":
      \{"plug":[{ticks}],"heater":[{ticks}],"label":[{ticks}],"language":["L{index}"]}}
      """)
    .join(",")
  """
    \{"next_build":{count + 1},"markets":[{markets}],"catalog":\{"setup_cost":60000,"parts":
    \{"plug":[{parts}],"heater":[{parts}],"label":[{parts}],"language":[{languages}]}}}
    """
}

fn must_take_under<E>(limit: Duration, work: fn() fails E) {
  started = Clock.monotonic()
  work()
  taken = Clock.monotonic() - started
  if taken > limit { panic("it took {taken}, and the limit is {limit}") }
}

// A simulated search takes no time, so only a real one can show that it holds nothing up.
fn interrupt_search(closes_window: Bool) {
  before = io.read_text("kettle/plan.json")
  child = start()
  terminal = Exec.stream(child, :input) else panic("it has no terminal")
  var screen = tui.Pane.new(80, 24, 0)
  wait_for(terminal, edit screen, "1 Markets")
  for (key, expected) in [("5", "Searching"), ("1", "Volume"), ("5", "Searching")] {
    terminal.add(key.bytes)
    must_take_under(1s, () => wait_for(terminal, edit screen, expected))
    _ = tasks.sleep(100ms)
  }

  asked = Clock.monotonic()
  if closes_window {
    Net.close(terminal)
  } else {
    terminal.add("\rq".bytes)
    while tasks.limit_waits(10s, () => terminal.next()) is not none {}
  }

  ending = exec.wait_for_end(child)
  if Clock.monotonic() - asked > 1s { panic("the search held up the end") }
  if not closes_window and ending is not :exited(0) { panic("it didn't end cleanly") }
  if io.read_text("kettle/plan.json") != before { panic("the plan changed") }
}

fn main() {
  run_session([
    ("s", "9 builds"),
    ("4\r", "8 builds"),
    ("1y", "Build 1: approved"),
    ("x", "Exported"),
  ])
  run_session([("1", "Build 1: approved")])
  if io.read_text("kettle/specifications.html").count("<section>") != 8 {
    panic("a sheet is missing")
  }

  close_window_on_deleted_plan()
  close_window_on_unsaved_work("2")

  io.save("kettle/plan.json", whole_world(accepted: 1))
  run_session([
    ("x", "Exported"),
    ("3", "can share"),
    ("1m\r", "249 builds"),
    ("5", "1 build: ¥192,500.00"),
    ("1", "Volume"),
    ("4\r", "1 build: ¥192,500.00"),
    ("1y", "Build 2: approved"),
    ("n", "No common plug"),
    ("2", "EXPORT OUT OF DATE"),
  ])

  io.save("kettle/plan.json", whole_world(accepted: 50))
  run_session([("2\x1b[B\x1b[Bd", "Deleted p0, which 250 markets had ticked. Press u to undo.")])
  run_session([("1", "Plug p1, heater p0")])

  // Alt-Esc is told from Esc alone, even when each key takes a while.
  run_session([
    ("aNew Ze\x1b\x1baland", "New Ze"),
    ("\x1b\x7fCaledonia", "New Caledonia"),
    ("\x1b", "q quit"),
  ])

  // This time the window closes during a search for mergers that takes many seconds.
  io.save("kettle/plan.json", whole_world(accepted: 10))
  close_window_on_unsaved_work("4")

  io.save("kettle/plan.json", graded_world(60, accepted: 5))
  must_take_under(10s, () => run_session([("5", "Best found"), ("\r", "Regrouped")]))

  // The search of 500 markets takes many seconds, even on a fast machine.
  for count in [250, 500] {
    io.save("kettle/plan.json", graded_world(count, accepted: 1))
    for closes_window in [false, true] { interrupt_search(closes_window) }
  }

  io.save("kettle/plan.json", whole_world(accepted: 50))
  close_window_on_unsaved_work("5")
}
