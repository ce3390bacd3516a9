// What surrounds every screen: the tabs, the totals, the open dialog and the keys that always work.
import unicode
import extra/term_ui as ui
import ./app { App, Screen }
import ./keyboard
import ./plan { Build, known_cost }
import ./screens/best_plan
import ./screens/key_help { KeyHelp }
import ./screens/markets
import ./screens/mergers
import ./screens/move_dialog
import ./screens/prices
import ./screens/prompt_dialog
import ./screens/sharing
import ./screens/styles
import ./screens/wording

pub fn show(edit app: App) {
  with KeyHelp = key_help.Listed.new() { show_all(edit app) }
}

fn show_all(edit app: App) {
  keyboard.watch(edit app)
  builds = app.plan.builds()

  // The warning shares the tabs' row, so it can't push NOT SAVED off the screen or under a dialog.
  ui.row(() => {
    ui.row(width: :fill, () => tabs(edit app))
    if app.is_export_stale { ui.label("EXPORT OUT OF DATE", style: styles.bad) }
  })

  ui.with_size(
    height: :fixed(1),
    (width, _) => ui.label(unicode.pad_start(" {totals(builds)} ─", width, '─')),
  )
  ui.with_size((columns, rows) => match app.screen {
    :markets => markets.show(edit app, builds, rows)
    :prices => prices.show(edit app, columns)
    :sharing => sharing.show(edit app, rows)
    :mergers => mergers.show(edit app, builds, columns, rows)
    :best_plan => best_plan.show(edit app, builds, columns)
  })

  common_keys(edit app)
  if not app.notice.is_empty() { ui.text(app.notice, style: styles.heading) }
  if app.save_error is some(error) { ui.text("NOT SAVED: {error}", style: styles.bad) }
  show_dialog(edit app)
  key_help.show()
}

fn show_dialog(edit app: App) {
  dialog = app.dialog else return
  KeyHelp.clear()  // Only the dialog's own keys work.
  match dialog {
    :prompt(prompt) => prompt_dialog.show(edit app, prompt.field)
    :move(row) => move_dialog.show(edit app, row)
  }
}

fn common_keys(edit app: App) {
  if key_help.is_pressed(:char('x'), help: "export") { app.wants_export = true }
  if key_help.is_pressed(:char('u'), help: "undo") { app.undo() }
  if key_help.is_pressed(:char('q'), help: "quit") { ui.quit() }
}

fn tabs(edit app: App) {
  for screen in Screen.all {
    style = if screen == app.screen { styles.cursor } else { styles.plain }
    ui.label(" {screen.key} {screen.title} ", style: style)
    if ui.is_pressed(:char(screen.key)) { app.screen = screen }
  }
}

fn totals(builds: [Build]) -> Text {
  wording.totals(builds.size, known_cost(builds), builds.count(build => build.kettle is none))
}
