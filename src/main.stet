// variants FOLDER
//
// Edits the plan in FOLDER on the terminal, and saves each change as it's made.
import cli
import io
import screen_io { ScreenIo }
import terminal
import extra/term_ui as ui
import ./app { App }
import ./export
import ./mergers
import ./plan { Plan }
import ./screens/markets
import ./screens/styles
import ./storage
import ./view

// Nothing else in the program approves a build, or merges builds.
claim never uses Plan.approve except [markets.approval_key]
claim never uses Plan.merge except [mergers.make]

// Shows which markets can share a build of the kettle. The plan is kept in FOLDER.
data Options { folder: cli.File }

Options is cli.Cli { folder as "FOLDER" }

// How long the program has to finish after a signal such as SIGTERM.
const time_to_stop = 5s
const retry_interval = 2s

fn autosave(folder: Path, edit app: App) {
  if not app.is_unsaved { return }
  if app.save_error is not none and not ui.every("retry", retry_interval) { return }

  storage.save(folder, app.plan) catch e {
    app.save_error = "{e}"
    return
  }

  app.mark_saved()
}

fn export_if_wanted(folder: Path, edit app: App) {
  if not replace(edit app.wants_export, false) { return }

  path = storage.save_export(folder, export.document(app.plan, Clock.now())) catch e {
    app.notice = "NOT EXPORTED: {e}"
    return
  }

  app.notice = "Exported to {path.display()}"
}

// Takes over the terminal, runs the view until it ends, and then puts the terminal back.
fn run_on_screen(folder: Path, edit app: App) -> ui.Ending {
  options = ui.Options { theme: styles.theme, uses_mouse: false, uses_alt: false }
  (ending, received) = terminal.full_screen(time_to_stop, screen => with ScreenIo = screen.io() {
    ui.run(edit app, options, (edit draft, edit provider) => with ui.View = edit provider {
      view.show(edit draft)
      autosave(folder, edit draft)
      export_if_wanted(folder, edit draft)
    })
  })

  // If a signal stopped the program, it exits by that signal once main has returned.
  if received is some(signal) { Signals.exit_with_signal(signal) }
  ending
}

fn edit_plan(folder: Path, edit app: App) -> u8 {
  ending = run_on_screen(folder, edit app) catch e {
    return io.report(1, "variants: can't use the terminal: {e}")
  }

  match ending {
    :quit => 0
    :interrupted => 130  // as a shell reports Ctrl-C
  }
}

fn main() -> u8 {
  options = cli.read<Options>("variants") catch e { return cli.report(e) }
  folder = options.folder.path()
  _lock = storage.lock(folder) catch e { return io.report(1, "variants: {e.reason}") }
  plan = storage.load(folder) catch e { return io.report(1, "variants: {e.reason}") }

  var app = App.new(plan)
  exit_code = edit_plan(folder, edit app)
  if app.is_unsaved {
    storage.save(folder, app.plan) catch e {
      Console.print(storage.to_json(app.plan))
      return io.report(1, "variants: can't save the plan, so it's printed above: {e}")
    }
  }

  exit_code
}
