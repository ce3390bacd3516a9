// variants FOLDER
//
// Edits the plan in FOLDER on the terminal, and saves each change as it's made.
import cli
import io
import screen_io { ScreenIo }
import sockets
import tasks
import terminal
import unix { SignalKind }
import extra/term_ui as ui
import ./app { App }
import ./background { Searcher }
import ./mergers
import ./plan { Plan }
import ./proposals
import ./screens/markets
import ./screens/styles
import ./storage
import ./view

// Nothing else in the program approves a build, merges or regroups builds, or counts the plan as
// saved.
claim never uses Plan.approve except [markets.approval_key]
claim never uses Plan.merge except [mergers.make]
claim never uses Plan.regrouped except [proposals.find, App.take_proposal]
claim never uses App.mark_saved except [autosave]

// Shows which markets can share a build of the kettle. The plan is kept in FOLDER.
data Options { folder: cli.File }

Options is cli.Cli { folder as "FOLDER" }

// How long the program has to finish after a signal such as SIGTERM. A search for mergers can't be
// interrupted, so any limit could end the program before its last save.
const time_to_stop = forever
const retry_interval = 2s

fn autosave(folder: Path, edit app: App) {
  claim before App.mark_saved(marked) { last storage.save(folder, marked.plan) returned _ }
  claim if app.is_unsaved { app.save_error is not none }

  if not app.is_unsaved { return }
  if app.save_error is not none and not ui.every("retry", retry_interval) { return }

  storage.save(folder, app.plan, edit app.own_versions) catch e {
    app.save_error = "{e}"
    return
  }

  app.mark_saved()
}

fn export_if_wanted(folder: Path, edit app: App) {
  if not replace(edit app.wants_export, false) { return }

  app.notice = {
    path = storage.save_export(folder, app.plan, Clock.now(), app.own_versions)
    "Exported to {path.display()}"
  } catch e {
    "NOT EXPORTED: {e}"
  }

  // The file is read back, since an export can fail after it has replaced it.
  app.set_last_export(storage.load_export(folder))
}

fn run_view(folder: Path, edit app: App) -> ui.Ending {
  options = ui.Options { theme: styles.theme, uses_mouse: false }
  ui.run(edit app, options, (edit draft, edit provider) => with ui.View = edit provider {
    view.show(edit draft)
    autosave(folder, edit draft)
    export_if_wanted(folder, edit draft)
    background.keep_up(edit draft)
  })
}

// Takes over the terminal, runs the view until it ends, and then puts the terminal back.
fn run_on_screen(folder: Path, edit app: App) -> (ui.Ending, SignalKind?) {
  terminal.full_screen(time_to_stop, screen => with ScreenIo = screen.io() {
    with Searcher = background.Request.new() {
      tasks.cancel_when(() => run_view(folder, edit app), () => background.serve())
    }
  })
}

// Returns the exit code, and the signal that stopped the program if one did.
fn edit_plan(folder: Path, edit app: App) -> (u8, SignalKind?) {
  (ending, received) = run_on_screen(folder, edit app) catch e {
    return (io.report(1, "variants: can't use the terminal: {e}"), none)
  }

  match ending {
    :quit => (0, received)
    :interrupted => (130, received)  // as a shell reports Ctrl-C
  }
}

fn unsaved_notice(folder: Path) -> Text {
  names = storage.list_unsaved(folder) catch e { return "Can't look for unsaved work: {e}" }
  if names.is_empty() { "" } else { "Work that couldn't be saved is in {names.join(", ")}" }
}

// If the save fails, this keeps the plan in another file if it can, and returns the error to show.
fn last_save(folder: Path, edit app: App) -> LogLine? {
  claim if result is none {
    storage.ensure_saved(folder, app.plan, _, app.needs_file) returned _
  } else {
    storage.keep_unsaved(folder, app.plan) called
  }

  storage.ensure_saved(folder, app.plan, edit app.own_versions, app.needs_file) catch e {
    path = storage.keep_unsaved(folder, app.plan) catch _ {
      return "can't save the plan, so it's printed above: {e}"
    }

    return "can't save the plan, so it's printed above and kept in {path.display()}: {e}"
  }

  none
}

fn main() -> u8 {
  // However the editing ends, plan.json is dealt with before the program does.
  claim after edit_plan(edited, _) returned _ { last_save(folder: edited) called }
  claim before Signals.exit_with_signal(_) { last_save returned none }

  options = cli.read<Options>("variants") catch e { return cli.report(e) }
  folder = options.folder.path()
  _lock = storage.lock(folder) catch e { return io.report(1, "variants: {e.reason}") }
  loaded = storage.load(folder) catch e { return io.report(1, "variants: {e.reason}") }

  var app = App.new(loaded)
  app.set_last_export(storage.load_export(folder))
  app.notice = unsaved_notice(folder)
  (exit_code, received) = edit_plan(folder, edit app)

  // The window may be closed just after `q`, while this is still writing.
  error = sockets.ignore_signals([:int, :term, :hup, :quit], () => last_save(folder, edit app))
  if error is some(message) {
    Console.print(storage.to_json(app.plan))
    return io.report(1, "variants: {message}")
  }

  // This comes after the last save, since a signal's exit code would hide that the save failed.
  if received is some(signal) { Signals.exit_with_signal(signal) }
  exit_code
}
