// Asks for a name or a figure.
import extra/term_ui as ui
import /src/app { App }
import /src/field { Field }
import ./styles

pub fn show(edit app: App, field: Field) {
  title = field.title(app.plan)
  ui.dialog(title, title, () => {
    some(:prompt(prompt)) = edit app.dialog else return
    placeholder = if field.may_be_blank() { "Leave it blank if it's unknown" } else { "" }
    is_submitted = ui.text_input("answer", edit prompt.typed, placeholder: placeholder)
    if not prompt.error.is_empty() { ui.text(prompt.error, style: styles.bad) }
    ui.label("Enter accepts, Esc cancels, Ctrl-U clears", style: styles.muted)
    if is_submitted { app.submit() }
  })
}
