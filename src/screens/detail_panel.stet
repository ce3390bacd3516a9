// The panel at the foot of a screen, which explains what's selected.
import extra/term_ui as ui
import extra/tui { Run }
import ./key_help

// Most explanations fit in this, so the list above seldom changes its height as the cursor moves.
const usual_rows = 3
const border_rows = 2

// The two borders and a scrollbar.
const margin_columns = 3

pub fn half_of(screen_rows: Size) -> Size { max(screen_rows / 2, usual_rows + border_rows) }

// It grows with its text, to at most half of the screen's rows.
pub fn show(title: Str, screen_rows: Size, contents: fn()) {
  ui.panel(title, height: :at_most(half_of(screen_rows)), () => {
    ui.row(() => {
      ui.column(width: :fill, () => contents())
      ui.column(width: :fixed(0), height: :fixed(usual_rows), () => {})
    })
  })
}

// This one grows to `max_rows`, and then Left and Right scroll it, since the list above has the
// other keys. It goes back to its top when its title changes.
pub fn scrolling(title: Str, paragraphs: [Run], columns: Size, max_rows: Int) {
  lines = paragraphs.flat_map(paragraph => tui.wrap([paragraph], max(columns - margin_columns, 1)))
  page = min(max(lines.size, usual_rows), max(max_rows - border_rows, 1))
  ui.panel(title, () => {
    ui.scroll_list(title, lines.size, takes_focus: false, height: :fixed(page), line => {
      ui.styled_text(lines[line], wraps: false)
    })
  })

  if lines.size <= page { return }
  if key_help.is_pressed(:right, help: "scroll down") { ui.scroll_by(title, page) }
  if key_help.is_pressed(:left, help: "scroll up") { ui.scroll_by(title, -page) }
}
