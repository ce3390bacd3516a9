// Column widths and scrolling, for grids that can be wider than the screen.
import unicode
import extra/term_ui as ui

// A longer name is cut short on the screen.
const max_width = 16

pub fn width_of(text: Str) -> Size { min(unicode.display_width(text), max_width) }

pub fn widest(title: Str, cells: [Text]) -> Size {
  var width = width_of(title)
  for cell in cells { width = max(width, width_of(cell)) }
  width
}

pub fn centered(text: Str, width: Size) -> Text {
  unicode.center(unicode.truncate(text, width), width)
}

// Handles Left and Right, and brings back a cursor whose column has been deleted.
pub fn move_cursor(edit cursor: Size, columns: Size) {
  require columns > 0

  if ui.is_pressed(:left) and cursor > 0 { cursor -= 1 }
  if ui.is_pressed(:right) { cursor += 1 }
  cursor = min(cursor, columns - 1)
}

// Returns the first column of the screenful that has the cursor. Each column has a gap before it,
// and the right edge keeps room for an ellipsis and a scrollbar.
pub fn first_visible(widths: [Size], cursor: Size, room: Int) -> Size {
  var first: Size = 0, used = 0
  for index, width in widths[..cursor + 1] {
    if used + width + 1 > room - 2 { (first, used) = (index, 0) }
    used += width + 1
  }

  first
}

expect [0, 1, 2, 3].map(cursor => first_visible([3, 3, 3, 3], cursor, 10)) == [0, 0, 2, 2]
expect first_visible([9, 9], 1, -5) == 1
