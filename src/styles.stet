// The styles that mean the same all over the screen.
import extra/tui { Style }

pub const muted = Style { dim: true }
pub const good = Style { color: :green }
pub const bad = Style { color: :red, bold: true }
