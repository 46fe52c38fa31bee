// The exhibit's colors. It paints its own dark background, so they look alike on any terminal.
import extra/tui { Color, Style }
import ./genome { Site, site_count }
import ./scene { Ink, Standing }

pub const page: Color = :rgb(16, 18, 26)

pub const plain = Style { color: :rgb(222, 224, 230), background: page }
pub const strong = Style { color: :rgb(255, 255, 255), background: page, bold: true }
pub const muted = Style { color: :rgb(140, 146, 165), background: page }
pub const accent = Style { color: :rgb(255, 214, 90), background: page, bold: true }
pub const selected = Style { ..strong, reverse: true }
pub const no_trace = Style { color: :rgb(170, 170, 170), background: :rgb(72, 72, 72) }

pub table name(standing: Standing) -> Style {
  :outsider => Style { color: :rgb(84, 92, 122), background: page }
  :gray     => Style { color: :rgb(150, 150, 150), background: page }
  :colored  => strong
}

// A site with no ink. Neighboring chromosomes differ a little.
pub fn empty(site: Site) -> Color {
  if genome.chromosome_of(site) % 2 == 0 { :rgb(30, 36, 64) } else { :rgb(40, 48, 82) }
}

pub fn color(ink: Ink, site: Site) -> Color {
  match ink {
    :rainbow(:mother) => along(warm, site)
    :rainbow(:father) => along(cool, site)
  }
}

type Rgb = (u8, u8, u8)

const warm: [Rgb; 4] = [(255, 105, 190), (255, 92, 92), (255, 155, 50), (250, 228, 80)]
const cool: [Rgb; 4] = [(120, 225, 100), (50, 215, 205), (80, 155, 255), (180, 135, 255)]

// Blends from the first of these colors at the first site to the last at the end.
fn along(stops: [Rgb; 4], site: Site) -> Color {
  stretch = site_count / 3
  (from, to) = (stops[site / stretch], stops[site / stretch + 1])
  part = site % stretch
  :rgb(
    mix(from.0, to.0, part, stretch),
    mix(from.1, to.1, part, stretch),
    mix(from.2, to.2, part, stretch),
  )
}

fn mix(from: u8, to: u8, part: Int, whole: Int) -> u8 {
  u8(Int(from) + (Int(to) - Int(from)) * part / whole)
}
