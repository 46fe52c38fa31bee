// The exhibit's colors. It paints its own dark background, so they look alike on any terminal.
import extra/tui { Color, Style }

pub const page: Color = :rgb(16, 18, 26)

pub const plain = Style { color: :rgb(222, 224, 230), background: page }
pub const strong = Style { color: :rgb(255, 255, 255), background: page, bold: true }
pub const muted = Style { color: :rgb(140, 146, 165), background: page }
pub const accent = Style { color: :rgb(255, 214, 90), background: page, bold: true }
pub const selected = Style { ..strong, reverse: true }
