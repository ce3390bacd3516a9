// The panel at the foot of a screen, which explains what's selected.
import extra/term_ui as ui

// Most explanations fit in this, so the list above seldom changes its height as the cursor moves.
const usual_rows = 3
const border_rows = 2

// It grows with its text, to at most half of the screen's rows.
pub fn show(title: Str, screen_rows: Size, contents: fn()) {
  ui.panel(title, height: :at_most(max(screen_rows / 2, usual_rows + border_rows)), () => {
    ui.row(() => {
      ui.column(width: :fill, () => contents())
      ui.column(width: :fixed(0), height: :fixed(usual_rows), () => {})
    })
  })
}
