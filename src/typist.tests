// Runs the whole view with no terminal.
import extra/term_ui as ui
import ./app { App }
import ./plan { Plan }
import ./screens/styles
import ./view

pub const up = "\x1b[A"
pub const down = "\x1b[B"
pub const right = "\x1b[C"
pub const left = "\x1b[D"
pub const escape = "\x1b"
pub const clear = "\x15"

pub data Outcome { app: App, screen: Text }

pub fn type_into(plan: Plan, keys: Str, size: (Int, Int) = (80, 24)) -> Outcome {
  var app = App.new(plan), session = ui.Session.new(size, styles.theme)
  session.send_keys(keys, uses_alt: false)
  frame = session.render((edit provider) => with ui.View = edit provider { view.show(edit app) })
  Outcome { app, screen: frame.text() }
}

pub fn on_sample(keys: Str) -> Outcome { type_into(Plan.sample(), keys) }
