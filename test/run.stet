// Types into the built program, PROGRAM, on a terminal of its own, and checks what it draws.
import exec
import io
import net
import settings
import tasks
import extra/tui

const plan_file: Path = "kettle/plan.json"

// The running program, its terminal, and an emulator that plays its output.
type Window { child: exec.Child, terminal: net.ConnId, screen: tui.Pane }

// Starts the program, and waits for its first screen.
fn Window.open() -> Window {
  program = settings.program("PROGRAM") else panic("PROGRAM isn't set")
  options = exec.Start {
    input: :terminal,
    output: :terminal,
    rows: 24,
    columns: 80,
    input_permit: exec.any_input(),
  }

  :started(child) = exec.start("{program} kettle", options) else panic("it didn't start")
  terminal = Exec.stream(child, :input) else panic("it has no terminal")
  var window = Window { child, terminal, screen: tui.Pane.new(80, 24, 0) }
  window.wait_for("1 Markets")
  window
}

fn Window.text(self) -> Text { @screen.frame(0).text() }

fn Window.type_keys(self, keys: Str) { @terminal.add(keys.bytes) }

fn Window.wait_for(edit self, expected: Str) {
  while not @text().contains(expected) {
    output = tasks.limit_waits(60s, () => @terminal.next()) catch _ { none }
    _ = @screen.push(output else panic("it didn't show {expected}, but {@text()}"))
  }
}

// Presses q, and checks that the program ends cleanly.
fn Window.quit(take self) {
  @type_keys("q")

  // Read to the end, since it can't end while the terminal's buffer is full.
  while tasks.limit_waits(10s, () => @terminal.next()) is some(output) { _ = @screen.push(output) }
  if @text().contains("1 Markets") { panic("it didn't put the terminal back") }
  if exec.wait_for_end(@child) is not :exited(0) { panic("it didn't end cleanly") }
}

// Closes the terminal, and returns the program's exit code if it has one.
fn Window.close(take self) -> Int? {
  Window { child, terminal, .. } = take self
  Net.close(terminal)
  if exec.wait_for_end(child) is :exited(code) { code } else { none }
}

// Each step is some keys to type, and the text that has to appear after them.
fn run_session(steps: [(Str, Str)]) {
  var window = Window.open()
  for (keys, expected) in steps {
    window.type_keys(keys)
    window.wait_for(expected)
  }

  window.quit()
}

// A real window that closes also makes every print fail, which a simulated signal doesn't.
fn close_window_on_unsaved_work(last_keys: Str) {
  var window = Window.open()
  io.save(plan_file, "half edited")
  window.type_keys("v\x15190000\r")
  window.wait_for("NOT SAVED")
  window.type_keys(last_keys)
  _ = tasks.sleep(500ms)
  if window.close() != 1 { panic("it didn't exit with 1") }
  if not io.read_text("kettle/unsaved-1.json").contains("190000") { panic("the work was lost") }
  io.remove("kettle/unsaved-1.json")
}

fn close_window_on_deleted_plan() {
  saved = io.read_text(plan_file)
  window = Window.open()
  io.remove(plan_file)
  _ = window.close()
  if io.read_text(plan_file) != saved { panic("another plan came back") }
}

// Parts with one price, whose names are the prefix and a number from 0.
data Parts { prefix: Text, count: Size, price: Text }

fn Parts.json(self) -> Text {
  List.filled_by(@count, index => "\{\"name\":\"{@prefix}{index}\",\"price\":{@price}}").join(",")
}

// A plan whose markets can all share, each in a build of its own. The plugs, the heaters and the
// labels are each `hardware`, of which every market accepts the last few. The markets take turns
// with the languages. `market` gives the name and the volume at each position.
fn world(
  count: Size,
  hardware: Parts,
  accepted: Size,
  languages: Parts,
  market: fn(Size) -> (Text, Int),
) -> Text {
  ticks =
    List.filled_by(accepted, index => "\"{hardware.prefix}{hardware.count - 1 - index}\"").join(",")
  markets = List.filled_by(count, index => {
    (name, volume) = market(index)
    language = "\"{languages.prefix}{index % languages.count}\""
    """
      \{"name":"{name}","build":{index + 1},"volume":{volume},"requirements":
      \{"plug":[{ticks}],"heater":[{ticks}],"label":[{ticks}],"language":[{language}]}}
      """
  })

  parts = hardware.json()
  """
    \{"next_build":{count + 1},"markets":[{markets.join(",")}],"catalog":\{"setup_cost":60000,"parts":
    \{"plug":[{parts}],"heater":[{parts}],"label":[{parts}],"language":[{languages.json()}]}}}
    """
}

// A market for every country in the world, any of which can share, which is the search's worst
// case. The more parts they accept, the longer it takes.
fn whole_world(accepted: Size) -> Text {
  parts = Parts { prefix: "p", count: 50, price: "0.01" }
  world(250, parts, accepted, parts, index => ("Country {index}", 1000))
}

// Markets with graded volumes and a language each.
fn graded_world(count: Size, accepted: Size) -> Text {
  hardware = Parts { prefix: "p", count: accepted, price: "5" }
  languages = Parts { prefix: "L", count, price: "0.2" }
  world(count, hardware, accepted, languages, index => ("M{index + 1}", (index + 1) * 5000))
}

fn must_take_under<E>(limit: Duration, work: fn() fails E) {
  started = Clock.monotonic()
  work()
  taken = Clock.monotonic() - started
  if taken > limit { panic("it took {taken}, and the limit is {limit}") }
}

// A simulated search takes no time, so only a real one can show that it holds nothing up.
fn interrupt_search(closes_window: Bool) {
  before = io.read_text(plan_file)
  var window = Window.open()
  for (key, expected) in [("5", "Searching"), ("1", "Volume"), ("5", "Searching")] {
    window.type_keys(key)
    must_take_under(1s, () => window.wait_for(expected))
    _ = tasks.sleep(100ms)
  }

  asked = Clock.monotonic()
  if closes_window {
    _ = window.close()
  } else {
    window.type_keys("\r")
    window.quit()
  }

  if Clock.monotonic() - asked > 1s { panic("the search held up the end") }
  if io.read_text(plan_file) != before { panic("the plan changed") }
}

fn main() {
  run_session([
    ("s", "9 builds"),
    ("4\r", "8 builds"),
    ("1y", "Build 1: approved"),
    ("x", "Exported"),
  ])
  run_session([("1", "Build 1: approved")])
  if io.read_text("kettle/specifications.html").count("<section>") != 8 {
    panic("a sheet is missing")
  }

  close_window_on_deleted_plan()
  close_window_on_unsaved_work("2")

  io.save(plan_file, whole_world(accepted: 1))
  run_session([
    ("x", "Exported"),
    ("3", "can share"),
    ("1m\r", "249 builds"),
    ("5", "1 build: ¥192,500.00"),
    ("1", "Volume"),
    ("4\r", "1 build: ¥192,500.00"),
    ("1y", "Build 2: approved"),
    ("n", "No common plug"),
    ("2", "EXPORT OUT OF DATE"),
  ])

  io.save(plan_file, whole_world(accepted: 50))
  run_session([("2\x1b[B\x1b[Bd", "Deleted p0, which 250 markets had ticked. Press u to undo.")])
  run_session([("1", "Plug p1, heater p0")])

  // Alt-Esc is told from Esc alone, even when each key takes a while.
  run_session([
    ("aNew Ze\x1b\x1baland", "New Ze"),
    ("\x1b\x7fCaledonia", "New Caledonia"),
    ("\x1b", "q quit"),
  ])

  // This time the window closes during a search for mergers that takes many seconds.
  io.save(plan_file, whole_world(accepted: 10))
  close_window_on_unsaved_work("4")

  io.save(plan_file, graded_world(60, accepted: 5))
  must_take_under(10s, () => run_session([("5", "Best found"), ("\r", "Regrouped")]))

  // The search of 500 markets takes many seconds, even on a fast machine.
  for count in [250, 500] {
    io.save(plan_file, graded_world(count, accepted: 1))
    for closes_window in [false, true] { interrupt_search(closes_window) }
  }

  io.save(plan_file, whole_world(accepted: 50))
  close_window_on_unsaved_work("5")
}
