// Sees each key before the widgets do, to tell Esc from Alt and to hold back most Alt keys.
import extra/term_ui as ui
import extra/tui { Event }
import ./app { App }

// The library reads Esc and a key that follows within 50 ms as an Alt key, but it gives Alt-Esc as
// two Escs at once. So the second is already waiting, and any delay lets it in before the timer.
// Zero doesn't: the first Esc would cancel at once.
const second_escape_wait = 1ms

// What an event turns out to be, and whether the widgets get to see it.
table Role      | reaches_widgets: Bool {
  first_escape  | false
  second_escape | false
  word_edit     | true
  other_alt_key | false
  ordinary      | true
}

fn role_of(event: Event, app: App) -> Role {
  if app.is_escape_pending { return :second_escape }
  is_in_prompt = app.dialog is some(:prompt(_))
  match event {
    :key(:escape, :plain) => :first_escape
    :key(:char('b' | 'd' | 'f') | :backspace, :alt) if is_in_prompt => :word_edit
    :key(_, mods) if mods.has_alt => :other_alt_key
    else => :ordinary
  }
}

// The view calls this first in every pass.
pub fn watch(edit app: App) {
  ui.intercept_keys(event => {
    role = role_of(event, app)
    app.is_escape_pending = role is :first_escape
    if role is :ordinary { app.notice.clear() }
    not role.reaches_widgets
  })

  cancel_on_lone_escape(edit app)
}

fn cancel_on_lone_escape(edit app: App) {
  if app.is_escape_pending and ui.after("escape", second_escape_wait) {
    app.is_escape_pending = false
    app.cancel()
  }
}
