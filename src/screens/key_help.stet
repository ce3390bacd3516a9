// Lists the keys that work now. This stands in for `ui.key_help`, which wraps at any space, and so
// can part a key from its meaning.
import unicode
import extra/term_ui as ui
import extra/tui { Key, Keystroke, Run }
import ./styles

const gap = "  "

// The keys that the view has asked about so far, in one pass.
pub type Listed { entries: List<(Text, Text)> = [] }

pub port KeyHelp = Listed { add, clear, lines }

pub fn Listed.new() -> Listed { Listed {} }

pub fn Listed.add(edit self, key: Key, meaning: Str) {
  @entries.push(("{Keystroke { key }}", meaning))
}

pub fn Listed.clear(edit self) { @entries.clear() }

pub fn Listed.lines(self, columns: Size) -> List<List<Run>> {
  var lines = List<List<Run>>(), line = List<Run>(), used = 0
  for (key, meaning) in @entries {
    width = unicode.display_width("{key} {meaning}")
    if used > 0 and used + width > columns {
      lines.push(replace(edit line, []))
      used = 0
    }

    line.push(Run { text: if used > 0 { "{gap}{key} " } else { "{key} " } })
    line.push(Run { text: meaning, style: styles.muted })
    used += width + gap.size
  }

  lines + [line]
}

// As `ui.is_pressed`, and lists the key.
pub fn is_pressed(key: Key, help: Str) -> Bool {
  KeyHelp.add(key, help)
  ui.is_pressed(key)
}

pub fn show() {
  ui.with_size(height: :fit, (columns, _) => {
    for line in KeyHelp.lines(columns) { ui.styled_text(line, wraps: false) }
  })
}
