// The exhibit's colors. It paints its own dark background, so they look alike on any terminal.
import extra/tui { Color, Style }
import ./genome { Site, site_count }
import ./scene { Ink, Standing }

type Rgb = (u8, u8, u8)

const page_rgb: Rgb = (16, 18, 26)
pub const page = to_color(page_rgb)

pub const plain = Style { color: :rgb(222, 224, 230), background: page }
pub const strong = Style { color: :rgb(255, 255, 255), background: page, bold: true }
pub const muted = Style { color: :rgb(165, 165, 168), background: page }
pub const accent = Style { color: :rgb(255, 214, 90), background: page, bold: true }
pub const selected = Style { ..strong, reverse: true }
pub const no_trace = Style { color: :rgb(170, 170, 170), background: :rgb(72, 72, 72) }

pub table name(standing: Standing) -> Style {
  :candidate => plain
  :outsider  => Style { color: :rgb(84, 92, 122), background: page }
  :gray      => Style { color: :rgb(150, 150, 150), background: page }
  :colored   => strong
}

// A site with no ink. Neighboring chromosomes differ a little. These have to stay blue on a
// terminal with 256 colors, since gray means "no trace".
pub fn empty(site: Site) -> Color {
  if genome.chromosome_of(site) % 2 == 0 { :rgb(12, 22, 68) } else { :rgb(18, 30, 86) }
}

pub fn color(ink: Ink, site: Site) -> Color { to_color(ink_rgb(ink, site)) }

// On a line of descent, the styles of a solid site and of a dot where one was lost.
pub fn kept(ink: Ink, site: Site) -> Style { Style { color: color(ink, site), background: page } }

pub fn lost(site: Site) -> Style { Style { ..muted, background: empty(site) } }

// A band's text is cut out of its color by reverse video, which works with no colors too. An
// unshared band is then left blank.
pub fn band(ink: Ink?, site: Site, is_faded: Bool) -> Style {
  bright = ink_rgb(ink else return no_trace, site)

  // Brightness is what tells shared from unshared, so those two never fade.
  can_fade = ink is some(:rainbow(_) | :met)
  shade = if is_faded and can_fade { mix(bright, page_rgb, 1, 3) } else { bright }
  if ink is some(:unshared(_)) { return Style { color: page, background: to_color(shade) } }
  Style { color: to_color(shade), background: page, reverse: true }
}

const warm: [Rgb; 4] = [(255, 105, 190), (255, 92, 92), (255, 155, 50), (250, 228, 80)]
const cool: [Rgb; 4] = [(120, 225, 100), (50, 215, 205), (80, 155, 255), (180, 135, 255)]

fn ink_rgb(ink: Ink, site: Site) -> Rgb {
  match ink {
    :rainbow(:mother) => along(warm, site)
    :rainbow(:father) => along(cool, site)
    :unshared(:first) => (132, 44, 104)
    :unshared(:second) => (44, 90, 135)
    :shared(:first) => (255, 115, 195)
    :shared(:second) => (85, 200, 255)
    :met => (255, 214, 70)
  }
}

// Blends from the first of these colors at the first site to the last at the end.
fn along(stops: [Rgb; 4], site: Site) -> Rgb {
  stretch = site_count / 3
  mix(stops[site / stretch], stops[site / stretch + 1], u8(site % stretch), u8(stretch))
}

fn mix(from: Rgb, to: Rgb, part: u8, whole: u8) -> Rgb {
  require part < whole

  (
    mix_channel(from.0, to.0, part, whole),
    mix_channel(from.1, to.1, part, whole),
    mix_channel(from.2, to.2, part, whole),
  )
}

fn mix_channel(from: u8, to: u8, part: u8, whole: u8) -> u8 {
  require part < whole

  u8(Int(from) + (Int(to) - Int(from)) * part / whole)
}

fn to_color(rgb: Rgb) -> Color { :rgb(rgb.0, rgb.1, rgb.2) }
