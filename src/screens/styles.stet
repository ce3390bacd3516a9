// Color only repeats what a mark or a word already says, so the screens work without it.
import extra/tui { Style }

pub const plain = Style {}
pub const heading = Style { bold: true }
pub const muted = Style { dim: true }
pub const cursor = Style { reverse: true, bold: true }
pub const unknown = Style { color: :yellow }
pub const bad = Style { color: :red, bold: true }
