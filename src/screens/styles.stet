// Color only repeats what a mark or a word already says, so the screens work without it.
import extra/term_ui as ui
import extra/tui { Run, Style }
import /src/obstacles { Obstacle }
import /src/plan { Status }

pub const plain = Style {}
pub const heading = Style { bold: true }
pub const muted = Style { dim: true }
pub const cursor = Style { reverse: true, bold: true }
pub const unknown = Style { color: :yellow }
pub const bad = Style { color: :red, bold: true }
pub const apart = Style { color: :red }
pub const good = Style { color: :green }

// A list doesn't highlight its selected item, since a grid has to show just one cell of it.
pub const theme = ui.Theme { selection: plain, inactive_selection: plain }

pub fn of_row(is_selected: Bool) -> Style {
  if is_selected { cursor } else { plain }
}

pub table of_status(status: Status) -> Style {
  :approved               => Style { color: :green, bold: true }
  :ready                  => Style { color: :cyan }
  :changed or :incomplete => unknown
  :conflict               => bad
}

// One sentence of a paragraph of obstacles.
pub fn sentence(obstacle: Obstacle) -> Run {
  Run {
    text: "{obstacle.describe()} ",
    style: if obstacle is :conflict(_, _) { bad } else { unknown },
  }
}
